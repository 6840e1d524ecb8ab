                                                           QUERY PLAN
-------------------------------------------------------------------------------------------------------------------------------
 Hash Join  (cost=61210.40..66902.18 rows=39400 width=52) (actual time=702.551..1033.208 rows=118 loops=1)
   Hash Cond: (l.customer_id = c.id)
   CTE late
     ->  Seq Scan on shipments  (cost=0.00..55120.00 rows=660000 width=24) (actual time=0.031..845.660 rows=1930 loops=1)
           Filter: (delivered_at > (promised_at + '5 days'::interval))
           Rows Removed by Filter: 1978070
   InitPlan 2 (returns $1)
     ->  Aggregate  (cost=2890.00..2890.01 rows=1 width=32) (actual time=61.904..61.905 rows=1 loops=1)
           ->  Seq Scan on customers  (cost=0.00..2640.00 rows=100000 width=6) (actual time=0.009..28.113 rows=100000 loops=1)
   ->  CTE Scan on late l  (cost=0.00..13200.00 rows=660000 width=24) (actual time=0.034..847.012 rows=1930 loops=1)
   ->  Hash  (cost=2890.00..2890.00 rows=33333 width=36) (actual time=184.310..184.311 rows=6120 loops=1)
         Buckets: 65536  Batches: 1  Memory Usage: 930kB
         ->  Seq Scan on customers c  (cost=0.00..2890.00 rows=33333 width=36) (actual time=61.950..182.047 rows=6120 loops=1)
               Filter: (lifetime_value > $1)
               Rows Removed by Filter: 93880
 Planning Time: 0.388 ms
 Execution Time: 1033.497 ms
(17 rows)
