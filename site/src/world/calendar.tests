expect moment(quarter_start) == "Mon 4 Jan, 09:00"
expect moment(quarter_end) == "Mon 5 Apr, 09:00"
expect moment(5 * 24 - 1) == "Fri 6 Nov, 23:00"
expect [5 * 24 - 1, 5 * 24, 7 * 24 - 1, 7 * 24].map(is_weekend) == [false, true, true, false]
expect [0, 1, 24, 53].map(span) == ["0 hours", "1 hour", "1 day", "2 days 5 hours"]
