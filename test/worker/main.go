// A worker for shared_pipe.sh. `worker NUMBER SIZE` reports 50 tests, which each log two lines of
// SIZE bytes. Every tenth one fails.
package main

import (
	"errors"
	"fmt"
	"log"
	"os"
	"strconv"
	"strings"

	"untangle/legacy"
)

func main() {
	worker, size := number(os.Args[1]), number(os.Args[2])
	w := legacy.NewWorkerWriter(os.Stdout, uint(worker))
	line := strings.Repeat("x", size)
	for i := 1; i <= 50; i++ {
		outcome := legacy.Passed
		if i%10 == 0 {
			outcome = legacy.Failed
		}
		name := fmt.Sprintf("Test%d_%d", worker, i)
		if err := errors.Join(w.Run(name), w.Log(line), w.Log(line), w.Finish(outcome, 0)); err != nil {
			log.Fatal(err)
		}
	}
}

func number(text string) int {
	n, err := strconv.Atoi(text)
	if err != nil {
		log.Fatal(err)
	}
	return n
}
