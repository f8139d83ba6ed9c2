package legacy

import (
	"errors"
	"io"
	"strings"
	"testing"
	"time"
)

func TestWriterWritesEachKindOfLine(t *testing.T) {
	var out strings.Builder
	w := NewWorkerWriter(&out, 2)
	err := errors.Join(
		w.Run("Cart"),
		w.Run("coupon"),
		w.Log("want 5\ngot 6"),
		w.Print("raw"),
		w.Finish(Failed, 10*time.Millisecond),
		w.Finish(Failed, 1500*time.Millisecond),
		w.Retry("Cart"),
		w.Crash("killed"),
		w.Run("Tax"),
		w.Finish(Skipped, 0),
	)
	want := `[w2] === RUN   Cart
[w2]     === RUN   Cart/coupon
[w2]         want 5
[w2]         got 6
raw
[w2]     --- FAIL: Cart/coupon (0.01s)
[w2] --- FAIL: Cart (1.50s)
[w2] === RETRY Cart
[w2] !!! CRASH: killed
[w2] === RUN   Tax
[w2] --- SKIP: Tax (0.00s)
`
	if err != nil || out.String() != want {
		t.Fatalf("error %v, and wrote:\n%s", err, out.String())
	}
}

func TestWriterRefusesWhatCannotBeReadBack(t *testing.T) {
	w := NewWriter(io.Discard)
	for _, name := range []string{"", "a/b", "a\nb", "a\r"} {
		if w.Run(name) == nil {
			t.Errorf("started a test named %q", name)
		}
	}
	if w.Finish(Passed, 0) == nil {
		t.Error("finished a test that never started")
	}
	if err := w.Run("A"); err != nil {
		t.Fatal(err)
	}
	if w.Finish(Interrupted, 0) == nil || w.Finish(Passed, -time.Second) == nil {
		t.Error("wrote a marker that the format doesn't have")
	}
}
