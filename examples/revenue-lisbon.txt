                                                                           QUERY PLAN
----------------------------------------------------------------------------------------------------------------------------------------------------------------
 Sort  (cost=48931.20..48931.31 rows=44 width=44) (actual time=5783.913..5783.956 rows=812 loops=1)
   Sort Key: (sum(i.amount)) DESC
   Sort Method: quicksort  Memory: 82kB
   ->  HashAggregate  (cost=48929.45..48930.00 rows=44 width=44) (actual time=5783.201..5783.501 rows=812 loops=1)
         Group Key: c.segment, i.product_id
         Batches: 1  Memory Usage: 393kB
         ->  Nested Loop  (cost=0.85..48929.12 rows=44 width=18) (actual time=0.094..5619.587 rows=192840 loops=1)
               ->  Nested Loop  (cost=0.42..48790.88 rows=11 width=16) (actual time=0.061..986.606 rows=48210 loops=1)
                     ->  Seq Scan on orders o  (cost=0.00..48698.00 rows=11 width=16) (actual time=0.024..412.907 rows=48210 loops=1)
                           Filter: ((city = 'Lisbon'::text) AND (country = 'PT'::bpchar) AND (currency = 'EUR'::bpchar))
                           Rows Removed by Filter: 1951790
                     ->  Index Scan using customers_pkey on customers c  (cost=0.42..8.44 rows=1 width=16) (actual time=0.011..0.011 rows=1 loops=48210)
                           Index Cond: (id = o.customer_id)
               ->  Index Scan using order_items_order_id_idx on order_items i  (cost=0.43..12.53 rows=4 width=18) (actual time=0.041..0.094 rows=4 loops=48210)
                     Index Cond: (order_id = o.id)
 Planning Time: 0.734 ms
 Execution Time: 5784.142 ms
(17 rows)
