// The Go side of old_writer.stet. stet adds its types and a main function to this package.
package main

import (
	"bytes"
	"time"

	"untangle/legacy"
)

var finishes = map[Finish]legacy.Outcome{
	FinishPassed:  legacy.Passed,
	FinishFailed:  legacy.Failed,
	FinishSkipped: legacy.Skipped,
}

func Write(steps []Step) []byte {
	var out bytes.Buffer
	unnamed := legacy.NewWriter(&out)
	workers := map[byte]*legacy.Writer{}
	for _, step := range steps {
		writer := unnamed
		if step.Worker != nil {
			if workers[*step.Worker] == nil {
				workers[*step.Worker] = legacy.NewWorkerWriter(&out, uint(*step.Worker))
			}
			writer = workers[*step.Worker]
		}
		if err := perform(writer, step.Action); err != nil {
			panic(err) // The test asked for a step that the writer refuses.
		}
	}
	return out.Bytes()
}

func perform(writer *legacy.Writer, action Action) error {
	switch action := action.(type) {
	case ActionRun:
		return writer.Run(action.Value)
	case ActionRetry:
		return writer.Retry(action.Value)
	case ActionFinish:
		return writer.Finish(finishes[action.Value], 10*time.Millisecond)
	case ActionLog:
		return writer.Log(action.Value)
	case ActionPrint:
		return writer.Print(action.Value)
	case ActionCrash:
		return writer.Crash("signal: killed")
	}
	panic("unknown action")
}
