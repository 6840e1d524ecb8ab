2027-01-05 09:02:11.480 UTC [5310] LOG:  duration: 2.114 ms  plan:
	Query Text: select id, total
	  from invoices
	 where account_id = $1 and status in ('open', 'late')
	Query Parameters: $1 = '311'
	Index Scan using invoices_account_id_idx on invoices  (cost=0.43..412.60 rows=11 width=14) (actual time=0.061..2.094 rows=12 loops=1)
	  Index Cond: (account_id = 311)
	  Filter: (status = ANY ('{open,late}'::text[]))
	  Rows Removed by Filter: 102
2027-01-05 10:47:30.902 UTC [5310] LOG:  duration: 1.873 ms  plan:
	Query Text: select id, total
	  from invoices
	 where account_id = $1 and status in ('open', 'late')
	Query Parameters: $1 = '58'
	Index Scan using invoices_account_id_idx on invoices  (cost=0.43..412.60 rows=11 width=14) (actual time=0.061..1.853 rows=9 loops=1)
	  Index Cond: (account_id = 58)
	  Filter: (status = ANY ('{open,late}'::text[]))
	  Rows Removed by Filter: 99
2027-01-05 11:58:04.217 UTC [5310] LOG:  duration: 2.406 ms  plan:
	Query Text: select id, total
	  from invoices
	 where account_id = $1 and status in ('open', 'late')
	Query Parameters: $1 = '7702'
	Index Scan using invoices_account_id_idx on invoices  (cost=0.43..412.60 rows=11 width=14) (actual time=0.061..2.386 rows=14 loops=1)
	  Index Cond: (account_id = 7702)
	  Filter: (status = ANY ('{open,late}'::text[]))
	  Rows Removed by Filter: 104
2027-01-05 12:03:45.066 UTC [5310] LOG:  duration: 398.551 ms  plan:
	Query Text: select id, total
	  from invoices
	 where account_id = $1 and status in ('open', 'late')
	Query Parameters: $1 = '311'
	Seq Scan on invoices  (cost=0.00..52114.00 rows=11 width=14) (actual time=21.304..398.521 rows=12 loops=1)
	  Filter: ((status = ANY ('{open,late}'::text[])) AND (account_id = 311))
	  Rows Removed by Filter: 1899988
2027-01-05 14:21:19.733 UTC [5310] LOG:  duration: 412.870 ms  plan:
	Query Text: select id, total
	  from invoices
	 where account_id = $1 and status in ('open', 'late')
	Query Parameters: $1 = '940'
	Seq Scan on invoices  (cost=0.00..52114.00 rows=11 width=14) (actual time=21.304..412.840 rows=10 loops=1)
	  Filter: ((status = ANY ('{open,late}'::text[])) AND (account_id = 940))
	  Rows Removed by Filter: 1899990
