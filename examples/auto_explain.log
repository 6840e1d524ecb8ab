2027-01-05 09:10:07.031 UTC [4182] LOG:  duration: 310.235 ms  plan:
	Query Text: select * from orders where customer_id = 4411 order by placed_at desc limit 20
	Limit  (cost=0.43..5210.88 rows=20 width=61) (actual time=11.207..310.204 rows=20 loops=1)
	  ->  Index Scan Backward using orders_placed_at_idx on orders  (cost=0.43..104209.43 rows=400 width=61) (actual time=11.205..310.195 rows=20 loops=1)
	        Filter: (customer_id = 4411)
	        Rows Removed by Filter: 589387
2027-01-05 09:11:07.131 UTC [4182] LOG:  duration: 288.948 ms  plan:
	Query Text: select * from orders where customer_id = 90210 order by placed_at desc limit 20
	Limit  (cost=0.43..5210.88 rows=20 width=61) (actual time=11.207..288.917 rows=20 loops=1)
	  ->  Index Scan Backward using orders_placed_at_idx on orders  (cost=0.43..104209.43 rows=400 width=61) (actual time=11.205..288.908 rows=20 loops=1)
	        Filter: (customer_id = 90210)
	        Rows Removed by Filter: 548942
2027-01-05 09:12:07.231 UTC [4182] LOG:  duration: 342.691 ms  plan:
	Query Text: select * from orders where customer_id = 127 order by placed_at desc limit 20
	Limit  (cost=0.43..5210.88 rows=20 width=61) (actual time=11.207..342.660 rows=20 loops=1)
	  ->  Index Scan Backward using orders_placed_at_idx on orders  (cost=0.43..104209.43 rows=400 width=61) (actual time=11.205..342.651 rows=20 loops=1)
	        Filter: (customer_id = 127)
	        Rows Removed by Filter: 651054
