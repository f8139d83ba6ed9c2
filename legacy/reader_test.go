package legacy

import (
	"errors"
	"reflect"
	"strings"
	"testing"
)

func expectAttempts(t *testing.T, report string, want ...Attempt) {
	t.Helper()
	var got []Attempt
	for _, attempt := range Read(report) {
		got = append(got, *attempt)
	}
	if !reflect.DeepEqual(got, want) {
		t.Errorf("read %v, want %v, from:\n%s", got, want, report)
	}
}

func TestReadsWhatWasWritten(t *testing.T) {
	var out strings.Builder
	w := NewWorkerWriter(&out, 1)
	err := errors.Join(
		w.Print("banner"),
		w.Run("A"),
		w.Run("with spaces"),
		w.Print("raw"),
		w.Finish(Failed, 0),
		w.Log("--- PASS: A (0.00s)"),
		w.Crash("killed"),
		w.Retry("A"),
		w.Finish(Passed, 0),
	)
	if err != nil {
		t.Fatal(err)
	}
	expectAttempts(t, out.String(),
		Attempt{"A", false, Interrupted, []int{2, 6, 7}},
		Attempt{"A/with spaces", false, Failed, []int{3, 4, 5}},
		Attempt{"A", true, Passed, []int{8, 9}},
	)
}

func TestLoggedMarkersAreMessages(t *testing.T) {
	var out strings.Builder
	err := NewWriter(&out).Log("=== RUN   A\n[w1] === RETRY A\n--- FAIL: A/b/c (0.00s)")
	if err != nil {
		t.Fatal(err)
	}
	expectAttempts(t, out.String())
}

func TestReadsDamagedReports(t *testing.T) {
	expectAttempts(t, "")
	expectAttempts(t, "=== RUN   A\r\n--- PASS: A (0.0", Attempt{"A", false, Interrupted, []int{1, 2}})
	expectAttempts(t, "--- FAIL: A (0.00s)\n", Attempt{"A", false, Failed, []int{1}})
}

// This is the limit that the new reader exists to remove.
func TestMisreadsParallelTests(t *testing.T) {
	expectAttempts(t, "[w1] === RUN   A\n[w2] === RUN   B\n[w1]     from A\n",
		Attempt{"A", false, Interrupted, []int{1}},
		Attempt{"B", false, Interrupted, []int{2, 3}},
	)
}
