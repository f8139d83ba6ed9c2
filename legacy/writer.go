// Package legacy writes and reads the test report format, one test at a time.
//
// A report looks like this:
//
//	=== RUN   TestCart
//	    a message from TestCart
//	    === RUN   TestCart/coupon
//	        a message from the subtest
//	    --- FAIL: TestCart/coupon (0.01s)
//	--- FAIL: TestCart (0.02s)
//	=== RETRY TestCart
//	!!! CRASH: signal: killed
//
// Workers came later. Each has a Writer of its own, which begins its lines with
// a tag such as "[w2] ". What a test prints directly has no tag and no indent.
package legacy

import (
	"errors"
	"fmt"
	"io"
	"sort"
	"strings"
	"time"
	"unicode/utf8"
)

// Outcome says how an attempt at a test ended.
type Outcome int

const (
	Interrupted Outcome = iota // It has no finishing marker.
	Passed
	Failed
	Skipped
)

const (
	indentWidth = 4
	maxLineSize = 4096 // The largest write that a Linux pipe never splits, PIPE_BUF.
	runMarker   = "=== RUN   "
	retryMarker = "=== RETRY "
	crashMarker = "!!! CRASH: "
)

var finishWords = map[Outcome]string{Passed: "PASS", Failed: "FAIL", Skipped: "SKIP"}

// Writer writes the report of one sequence of tests.
type Writer struct {
	out  io.Writer
	tag  string
	open []string // The full names of the running test and its parents, outermost first.
}

// NewWriter returns a Writer whose lines name no worker.
func NewWriter(out io.Writer) *Writer {
	return &Writer{out: out}
}

// NewWorkerWriter returns a Writer whose lines name the given worker.
func NewWorkerWriter(out io.Writer, worker uint) *Writer {
	return &Writer{out: out, tag: fmt.Sprintf("[w%d] ", worker)}
}

// Run starts a test, or a subtest if a test is running.
func (w *Writer) Run(name string) error { return w.start(runMarker, name) }

// Retry is like Run, for another attempt at a test that didn't pass.
func (w *Writer) Retry(name string) error { return w.start(retryMarker, name) }

func (w *Writer) start(marker, name string) error {
	if name == "" || strings.ContainsAny(name, "/\r\n") {
		return fmt.Errorf("invalid test name %q", name)
	}
	depth := len(w.open)
	if depth > 0 {
		name = w.open[depth-1] + "/" + name
	}
	w.open = append(w.open, name)
	return w.line(depth, marker+name)
}

// Finish ends the innermost running test.
func (w *Writer) Finish(outcome Outcome, elapsed time.Duration) error {
	word, ok := finishWords[outcome]
	if !ok || elapsed < 0 {
		return fmt.Errorf("no finishing marker has outcome %d and time %v", outcome, elapsed)
	}
	if len(w.open) == 0 {
		return errors.New("no test is running")
	}
	depth := len(w.open) - 1
	name := w.open[depth]
	w.open = w.open[:depth]
	return w.line(depth, fmt.Sprintf("--- %s: %s (%.2fs)", word, name, elapsed.Seconds()))
}

// Log writes a message, indented below the running test. It never reads as a marker.
// A line that would be longer than 4,096 bytes is broken into several that aren't.
func (w *Writer) Log(message string) error {
	for _, text := range strings.Split(message, "\n") {
		if err := w.logLine(text); err != nil {
			return err
		}
	}
	return nil
}

func (w *Writer) logLine(text string) error {
	depth := len(w.open)
	if !w.fits(depth, text) { // However deep the test is, leave room for a character.
		depth = min(depth, (maxLineSize-len(w.tag)-utf8.UTFMax-1)/indentWidth)
	}
	for !w.fits(depth, text) {
		piece := w.firstPiece(depth, text)
		if err := w.line(loggedDepth(depth, piece), piece); err != nil {
			return err
		}
		text = text[len(piece):]
	}
	return w.line(loggedDepth(depth, text), text)
}

// loggedDepth indents text that quotes a marker further than that marker could be.
func loggedDepth(depth int, text string) int {
	if strings.Contains(text, "=== ") || strings.Contains(text, "--- ") || strings.Contains(text, "!!! ") {
		return max(depth, strings.Count(text, "/")+1)
	}
	return depth
}

// fits says whether text can be logged as one line, with its tag, indent and newline.
func (w *Writer) fits(depth int, text string) bool {
	room := maxLineSize - len(w.tag) - len(text) - 1
	return room >= 0 && loggedDepth(depth, text)*indentWidth <= room
}

// firstPiece returns as much as fits of a text that doesn't, without splitting a character.
// It has to search, since a longer piece may need a deeper indent too.
func (w *Writer) firstPiece(depth int, text string) string {
	end := sort.Search(len(text), func(i int) bool { return !w.fits(depth, text[:i+1]) })
	for start := end; start > end-utf8.UTFMax; start-- {
		if utf8.RuneStart(text[start]) {
			return text[:start]
		}
	}
	return text[:end] // The next byte is part of no character.
}

// Print writes a message as a test's own output appears, with no tag or indent.
func (w *Writer) Print(message string) error {
	_, err := io.WriteString(w.out, message+"\n")
	return err
}

// Crash records that the process died. The running tests get no finishing marker.
func (w *Writer) Crash(reason string) error {
	w.open = nil
	return w.line(0, crashMarker+strings.ReplaceAll(reason, "\n", " "))
}

// line makes a single write, so that workers who share a pipe don't split each other's lines.
// A pipe only promises that up to maxLineSize.
func (w *Writer) line(depth int, text string) error {
	_, err := io.WriteString(w.out, w.tag+strings.Repeat(" ", depth*indentWidth)+text+"\n")
	return err
}
