package legacy

import (
	"errors"
	"io"
	"math/rand/v2"
	"slices"
	"strings"
	"testing"
	"time"
	"unicode/utf8"
)

func TestWriterWritesEachKindOfLine(t *testing.T) {
	var out strings.Builder
	w := NewWorkerWriter(&out, 2)
	err := errors.Join(
		w.Run("Cart"),
		w.Run("coupon"),
		w.Log("want 5\ngot 6"),
		w.Print("raw"),
		w.Finish(Failed, 10*time.Millisecond),
		w.Finish(Failed, 1500*time.Millisecond),
		w.Retry("Cart"),
		w.Crash("killed"),
		w.Run("Tax"),
		w.Finish(Skipped, 0),
	)
	want := `[w2] === RUN   Cart
[w2]     === RUN   Cart/coupon
[w2]         want 5
[w2]         got 6
raw
[w2]     --- FAIL: Cart/coupon (0.01s)
[w2] --- FAIL: Cart (1.50s)
[w2] === RETRY Cart
[w2] !!! CRASH: killed
[w2] === RUN   Tax
[w2] --- SKIP: Tax (0.00s)
`
	if err != nil || out.String() != want {
		t.Fatalf("error %v, and wrote:\n%s", err, out.String())
	}
}

func TestWriterRefusesWhatCannotBeReadBack(t *testing.T) {
	w := NewWriter(io.Discard)
	for _, name := range []string{"", "a/b", "a\nb", "a\r"} {
		if w.Run(name) == nil {
			t.Errorf("started a test named %q", name)
		}
	}
	if w.Finish(Passed, 0) == nil {
		t.Error("finished a test that never started")
	}
	if err := w.Run("A"); err != nil {
		t.Fatal(err)
	}
	if w.Finish(Interrupted, 0) == nil || w.Finish(Passed, -time.Second) == nil {
		t.Error("wrote a marker that the format doesn't have")
	}
}

// writes keeps each write apart, since a pipe may put another worker's between any two.
type writes []string

func (w *writes) Write(bytes []byte) (int, error) {
	*w = append(*w, string(bytes))
	return len(bytes), nil
}

// logWrites returns the writes that a message takes, when this many tests are open.
func logWrites(t *testing.T, tag string, depth int, message string) writes {
	t.Helper()
	var out writes
	w := &Writer{out: &out, tag: tag, open: make([]string, depth)}
	if err := w.Log(message); err != nil {
		t.Fatal(err)
	}
	for _, line := range out {
		if len(line) > 4096 {
			t.Fatalf("a pipe may split a write of %d bytes", len(line))
		}
		if !strings.HasPrefix(line, tag) || strings.Index(line, "\n") != len(line)-1 {
			t.Fatalf("a write isn't one tagged line: %q", line)
		}
		text := line[len(tag):]
		if len(Read(line)) > 0 || strings.HasPrefix(text, "!!! CRASH: ") {
			t.Fatalf("a message reads as a marker: %q", line)
		}
		if depth > 0 && !strings.HasPrefix(text, "    ") {
			t.Fatalf("a running test's message isn't indented: %q", line)
		}
	}
	return out
}

// loggedIndent is the indent that the format gives a logged line. Leading spaces don't change it.
func loggedIndent(depth int, text string) string {
	if strings.Contains(text, "=== ") || strings.Contains(text, "--- ") || strings.Contains(text, "!!! ") {
		depth = max(depth, strings.Count(text, "/")+1)
	}
	return strings.Repeat("    ", depth)
}

// drawLine returns runs of a few fragments. Its size is often close to where a line has to break.
func drawLine(rng *rand.Rand) string {
	fragments := []string{
		"x", " ", "/", "\r", "é", "€", "😀", "\x80", "😀\x80", "\xf0\x9f", "[w2] ",
		"=== RUN   A/b/c", "=== RETRY A/b", "--- FAIL: A/b/c/d (0.00s)", "!!! CRASH: no",
	}
	size := []int{rng.IntN(100), 4060 + rng.IntN(50), rng.IntN(20000)}[rng.IntN(3)]
	var line strings.Builder
	for line.Len() < size {
		fragment := fragments[rng.IntN(len(fragments))]
		most := []int{1, 10, 5000}[rng.IntN(3)]
		line.WriteString(strings.Repeat(fragment, 1+rng.IntN(min(most, size-line.Len()))))
	}
	return line.String()[:size]
}

func TestAnyLoggedLineGoesThroughAPipeWhole(t *testing.T) {
	rng := rand.New(rand.NewPCG(1, 2))
	for range 3000 {
		tag := []string{"", "[w1] ", "[w123456] "}[rng.IntN(3)]
		depth, line := []int{0, 1, 2, 3, 500}[rng.IntN(5)], drawLine(rng)
		out := logWrites(t, tag, depth, line)
		whole := tag + loggedIndent(depth, line) + line + "\n"
		if len(whole) <= 4096 && !slices.Equal(out, writes{whole}) {
			t.Fatalf("a short line was changed: %q became %q", whole, out)
		}

		joined, characters := "", 0
		for _, written := range out {
			text := written[len(tag) : len(written)-1]
			piece, ok := strings.CutPrefix(text, loggedIndent(depth, text))
			if !ok || (piece == "" && line != "") {
				t.Fatalf("a piece is empty, or isn't indented as a logged line is: %q", written)
			}
			joined += piece
			characters += utf8.RuneCountInString(piece)
		}
		if joined != line {
			t.Fatalf("%q came out as %q", line, joined)
		}
		// Each byte of a character that was split counts as one.
		if characters != utf8.RuneCountInString(line) {
			t.Fatalf("a character was split in %q", out)
		}
	}
}

func TestALoggedLineFitsEvenIfItsIndentWouldNot(t *testing.T) {
	for depth := 1015; depth <= 1030; depth++ {
		for _, line := range []string{"", "x", "😀é😀€", "a/b/c"} {
			out := logWrites(t, "[w1] ", depth, line)
			joined := strings.NewReplacer("[w1]", "", " ", "", "\n", "").Replace(strings.Join(out, ""))
			isSplit := slices.ContainsFunc(out, func(s string) bool { return !utf8.ValidString(s) })
			if len(out) == 0 || joined != line || isSplit {
				t.Fatalf("at depth %d, %q came out as %q", depth, line, out)
			}
		}
	}
}
