// With log_destination = csvlog, an entry of auto_explain's is one quoted field of a record:
//
//     2027-01-05 09:00:00.031 UTC,"app","shop",41,…,LOG,00000,"duration: 5.000 ms  plan:
//     Query Text: select * from ""Users""
//     Seq Scan on ""Users""  (cost=0.00..90.00 rows=10 width=8)",,,,,,,,,"psql","client backend",,0
