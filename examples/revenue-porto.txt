                                                                           QUERY PLAN
----------------------------------------------------------------------------------------------------------------------------------------------------------------
 Sort  (cost=48931.20..48931.31 rows=44 width=44) (actual time=2690.846..2690.889 rows=812 loops=1)
   Sort Key: (sum(i.amount)) DESC
   Sort Method: quicksort  Memory: 82kB
   ->  HashAggregate  (cost=48929.45..48930.00 rows=44 width=44) (actual time=2690.134..2690.434 rows=812 loops=1)
         Group Key: c.segment, i.product_id
         Batches: 1  Memory Usage: 393kB
         ->  Nested Loop  (cost=0.85..48929.12 rows=44 width=18) (actual time=0.094..2617.184 rows=86176 loops=1)
               ->  Nested Loop  (cost=0.42..48790.88 rows=11 width=16) (actual time=0.061..676.070 rows=21544 loops=1)
                     ->  Seq Scan on orders o  (cost=0.00..48698.00 rows=11 width=16) (actual time=0.024..398.152 rows=21544 loops=1)
                           Filter: ((city = 'Porto'::text) AND (country = 'PT'::bpchar) AND (currency = 'EUR'::bpchar))
                           Rows Removed by Filter: 1978456
                     ->  Index Scan using customers_pkey on customers c  (cost=0.42..8.44 rows=1 width=16) (actual time=0.012..0.012 rows=1 loops=21544)
                           Index Cond: (id = o.customer_id)
               ->  Index Scan using order_items_order_id_idx on order_items i  (cost=0.43..12.53 rows=4 width=18) (actual time=0.041..0.088 rows=4 loops=21544)
                     Index Cond: (order_id = o.id)
 Planning Time: 0.734 ms
 Execution Time: 2691.075 ms
(17 rows)
