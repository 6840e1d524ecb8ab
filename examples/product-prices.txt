                                                                QUERY PLAN
------------------------------------------------------------------------------------------------------------------------------------------
 Nested Loop  (cost=0.43..31877.52 rows=900000 width=20) (actual time=0.052..871.330 rows=900000 loops=1)
   ->  Seq Scan on order_items i  (cost=0.00..15733.00 rows=900000 width=12) (actual time=0.011..96.418 rows=900000 loops=1)
   ->  Memoize  (cost=0.43..0.47 rows=1 width=12) (actual time=0.001..0.001 rows=1 loops=900000)
         Cache Key: i.product_id
         Hits: 898800  Misses: 1200  Evictions: 0  Overflows: 0  Memory Usage: 136kB
         ->  Index Scan using products_pkey on products p  (cost=0.42..0.46 rows=1 width=12) (actual time=0.006..0.006 rows=1 loops=1200)
               Index Cond: (id = i.product_id)
 Planning Time: 0.251 ms
 Execution Time: 902.114 ms
(9 rows)
