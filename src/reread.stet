// A merge join goes back over its inner side for each outer row with the same key, and the report
// counts those rows again.
