package legacy

import (
	"regexp"
	"slices"
	"strings"
)

// Attempt is one run of a test.
type Attempt struct {
	Name    string
	IsRetry bool // It began with a retry marker.
	Outcome Outcome
	Lines   []int // Its transcript, as line numbers from 1. The first is its own marker.
}

var (
	workerTag  = regexp.MustCompile(`^\[w\d+\] `)
	startLine  = regexp.MustCompile(`^( *)(` + runMarker + `|` + retryMarker + `)(.+)$`)
	finishLine = regexp.MustCompile(`^( *)--- (PASS|FAIL|SKIP): (.+) \(\d+\.\d+s\)$`)
	outcomes   = map[string]Outcome{"PASS": Passed, "FAIL": Failed, "SKIP": Skipped}
)

// Read returns the attempts in a report, in the order they began.
//
// It assumes that one test runs at a time. It ignores worker tags, gives each
// message to the innermost running test, and takes the start of an unrelated
// test to mean that the running one was interrupted.
func Read(report string) []*Attempt {
	var r reader
	for i, line := range strings.SplitAfter(report, "\n") {
		if line != "" {
			line = strings.TrimSuffix(strings.TrimSuffix(line, "\n"), "\r")
			r.read(i+1, strings.TrimPrefix(line, workerTag.FindString(line)))
		}
	}
	return r.attempts
}

type reader struct {
	attempts []*Attempt
	stack    []*Attempt // The running test and its parents, outermost first.
}

func (r *reader) read(number int, text string) {
	if m := startLine.FindStringSubmatch(text); m != nil && fitsIndent(m[1], m[3]) {
		r.start(number, m[3], m[2] == retryMarker)
	} else if m := finishLine.FindStringSubmatch(text); m != nil && fitsIndent(m[1], m[3]) {
		r.finish(number, m[3], outcomes[m[2]])
	} else {
		r.addToInnermost(number)
		if strings.HasPrefix(text, crashMarker) {
			r.stack = nil
		}
	}
}

func (r *reader) start(number int, name string, isRetry bool) {
	parent := name[:max(strings.LastIndexByte(name, '/'), 0)]
	attempt := &Attempt{Name: name, IsRetry: isRetry, Lines: []int{number}}
	r.attempts = append(r.attempts, attempt)
	r.stack = append(r.stack[:r.find(parent)+1], attempt)
}

func (r *reader) finish(number int, name string, outcome Outcome) {
	depth := r.find(name)
	if depth < 0 { // Its start is missing, as in a report whose top was cut off.
		r.attempts = append(r.attempts, &Attempt{Name: name, Outcome: outcome, Lines: []int{number}})
		return
	}
	r.stack = r.stack[:depth+1]
	r.stack[depth].Outcome = outcome
	r.addToInnermost(number)
	r.stack = r.stack[:depth]
}

func (r *reader) addToInnermost(number int) {
	if len(r.stack) > 0 {
		attempt := r.stack[len(r.stack)-1]
		attempt.Lines = append(attempt.Lines, number)
	}
}

// find returns the depth of the running test with this name, or -1.
func (r *reader) find(name string) int {
	return slices.IndexFunc(r.stack, func(a *Attempt) bool { return a.Name == name })
}

// fitsIndent tells a marker from a logged message that quotes one, which is indented further.
func fitsIndent(indent, name string) bool {
	return len(indent) <= indentWidth*strings.Count(name, "/")
}
