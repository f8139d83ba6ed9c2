// The Go side of old_reader.stet. stet adds its types and a main function to this package.
package main

import "untangle/legacy"

var outcomes = map[legacy.Outcome]Outcome{
	legacy.Passed:      OutcomePassed,
	legacy.Failed:      OutcomeFailed,
	legacy.Skipped:     OutcomeSkipped,
	legacy.Interrupted: OutcomeInterrupted,
}

func Read(report []byte) []OldAttempt {
	var attempts []OldAttempt
	for _, attempt := range legacy.Read(string(report)) {
		lines := make([]Int, len(attempt.Lines))
		for i, number := range attempt.Lines {
			lines[i] = number - 1
		}
		attempts = append(attempts, OldAttempt{
			Name:    []byte(attempt.Name),
			IsRetry: attempt.IsRetry,
			Outcome: outcomes[attempt.Outcome],
			Lines:   lines,
		})
	}
	return attempts
}
