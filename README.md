# untangle

Reads a test runner's report, and works out which of the parallel tests wrote each line.
