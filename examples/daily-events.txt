                                                                      QUERY PLAN
-----------------------------------------------------------------------------------------------------------------------------------------------------
 Finalize GroupAggregate  (cost=212480.11..212487.71 rows=30 width=12) (actual time=2204.118..2211.630 rows=31 loops=1)
   Group Key: day
   ->  Gather Merge  (cost=212480.11..212487.11 rows=60 width=12) (actual time=2204.101..2211.587 rows=93 loops=1)
         Workers Planned: 2
         Workers Launched: 2
         ->  Sort  (cost=211480.09..211480.16 rows=30 width=12) (actual time=2188.402..2188.406 rows=31 loops=3)
               Sort Key: day
               Sort Method: quicksort  Memory: 26kB
               ->  Partial HashAggregate  (cost=211479.05..211479.35 rows=30 width=12) (actual time=2188.351..2188.360 rows=31 loops=3)
                     Group Key: day
                     ->  Parallel Seq Scan on events  (cost=0.00..203145.72 rows=1666667 width=4) (actual time=0.038..1702.775 rows=1340211 loops=3)
                           Filter: (kind = 'page_view'::text)
                           Rows Removed by Filter: 2659789
 Planning Time: 0.162 ms
 Execution Time: 2211.722 ms
(15 rows)
