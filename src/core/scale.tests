const steps: List<Step> = [Step { athletes: 2, staff: 1 }, Step { athletes: 4, staff: 3 }]

expect [0, 1, 2, 3, 4, 99].map(athletes => allowance(steps, athletes)) == [0, 0, 1, 1, 3, 3]
expect allowance([], 5) == 0
expect rises(steps) and not rises(steps.reversed())
expect not rises([Step { athletes: 1, staff: 2 }, Step { athletes: 2, staff: 1 }])
expect not rises([Step { athletes: 1, staff: 1 }, Step { athletes: 1, staff: 2 }])
