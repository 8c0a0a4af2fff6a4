// The tests of whole screens are in screens/, with a file for each subject.
expect failing_width(Tally { failing: 1, passing: 999 }, 10) == 1
expect failing_width(Tally { failing: 5, passing: 5 }, 10) == 5
expect failing_width(Tally { failing: 999, passing: 1 }, 10) == 9
