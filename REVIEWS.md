# Reviews

## 2027-01-09, at ef61964
I read the code, and ran the built program on a terminal. I tried the ticket's case 4, triggers among each
kind of footer line, sessions from psql, logs as text, CSV, YAML and XML, odd plans, and a folder with links,
a pipe and control characters in names. About 5,800 random keys, with resizing down to 1×1, gave no panic.
A log of 200,000 entries, SQL near 1 MB, and plans of 10,000 partitions or InitPlans each opened in under
a second. No plan came from a real server, so what PostgreSQL would print is from my knowledge of it.

### Bugs, worst first
Rules are numbered as in NOTES.md. Each `\t` below is a tab.

**1. A plan is shown with another plan's SQL.** Paste two statements into psql at once. It shows both, and
then both plans. This is what psql 15 printed, with a stand-in for the server (the rules are shortened):

    shop=# explain analyze select * from orders;
    explain analyze select * from users;
                    QUERY PLAN
    ------------------------------------------
     Seq Scan on orders  (cost=0.00..90.00 rows=10 width=8) (actual time=0.010..900.000 rows=10 loops=1)
     Planning Time: 0.100 ms
     Execution Time: 900.100 ms
    (3 rows)

                    QUERY PLAN
    ------------------------------------------
     Seq Scan on users  (cost=0.00..90.00 rows=10 width=8) (actual time=0.010..1.000 rows=10 loops=1)
     Planning Time: 0.100 ms
     Execution Time: 1.100 ms
    (3 rows)

- Right: the scan of orders has its own SQL, or none (rule 12).
- Seen: its SQL is `select * from users`, which `v` ranks first, at 900.100 ms and 100%. The scan of users
  has no SQL. There's no warning. Notes with two statements above their two plans do the same.

**2. A merge join's inner scan is named as a source when it was only reread.** PostgreSQL rereads the inner
side for each outer row with the same key, and counts those rows again. Here stores has 1,000 rows, just as
expected, and 20 for each region:

    Merge Join  (cost=0.00..90.00 rows=800 width=8) (actual time=0.010..400.000 rows=2000000 loops=1)
      ->  Index Scan using o_region on orders  (cost=0.00..90.00 rows=40 width=8) (actual time=0.010..40.000 rows=100000 loops=1)
      ->  Index Scan using s_region on stores  (cost=0.00..90.00 rows=1000 width=8) (actual time=0.010..200.000 rows=2000000 loops=1)

- Right: only orders has `◆`, since the count for stores follows from that error (SPEC.md, and rule 4). The
  tests already ask that a Sort which is reread in that place isn't blamed.
- Seen: stores has `◆ ↑2,000×` too, and "The bad estimate began here". With an estimate of 100 for orders
  and 2,000 for the join, `e` goes to stores first. The claims require this answer: they say that such a
  scan is always a source.

**3. A CSV log (`log_destination = csvlog`) opens, but silently loses triggers, and skips whole plans.**

    2027-01-05 09:00:00.031 UTC,"app","shop",41,"[local]",5f.29,1,"UPDATE",2027-01-05 08:00:00 UTC,3/4,0,LOG,00000,"duration: 91000.000 ms  plan:
    Query Text: update orders set a=1
    Update on orders  (cost=0.00..90.00 rows=0 width=8) (actual time=0.010..30.000 rows=0 loops=1)
      ->  Seq Scan on orders  (cost=0.00..90.00 rows=4 width=8) (actual time=0.010..20.000 rows=4 loops=1)
    Trigger for constraint fk: time=90950.000 calls=4",,,,,,,,,"psql","client backend",,0

- Right: three rows, and `s` selects the trigger, as in the ticket. The file isn't damaged or edited. If CSV
  logs aren't to be read, it should be listed as skipped.
- Seen: the plan opens with its SQL and 91,000.000 ms, but has no trigger, and isn't listed. `s` selects the
  20 ms scan, with a share of 67%, which is the ticket's own complaint.
- An entry that ends with a step is skipped as "not a whole PostgreSQL step" (rule 8). In one that ends with
  a detail, such as a Filter, the next log record, with its unrelated SQL, is shown among that step's details.

**4. A sorted EXCEPT's second input is blamed when it was stopped early.** From PostgreSQL 18 a SetOp has two
inputs, and ends when the first does:

    SetOp Except  (cost=0.00..90.00 rows=100 width=8) (actual time=0.010..0.200 rows=3.00 loops=1)
      ->  Index Only Scan using a_pkey on a  (cost=0.00..90.00 rows=100 width=8) (actual time=0.010..0.050 rows=100.00 loops=1)
      ->  Index Only Scan using b_pkey on b  (cost=0.00..90.00 rows=1000000 width=8) (actual time=0.010..0.050 rows=101.00 loops=1)

- Right: the scan of b says `stopped`, as it would under a merge join (rule 5).
- Seen: it has `◆ ↓9,900×`, `e` selects it, and the SetOp's own error is put down as inherited.

**5. Other text in a log costs a whole plan its place, or its time.** "The update" is the two steps in bug 3.
- An ordinary entry with the update is followed by a checkpoint's message, and then by
  `2027-01-05 09:07:05.000 UTC [43] LOG:  statement: select count(*) from saved_plans where body like '%(never executed)%'`.
  Right: the plan opens, since its entry ended two messages earlier (rule 8). Seen: it's skipped, and listed twice.
- An entry of 91,000.000 ms, with the update and bug 3's trigger, has this line in its Query Text:
  `\t-- was: Seq Scan on orders  (cost=0.00..90.00 rows=4 width=6)`. Right: README.md lets it lose its SQL,
  but its time is still auto_explain's duration. Seen: it's ranked at 30.000 ms, with no `!`, though its
  trigger took 90,950.000 ms. The comment is listed as a plan that was left out.

**6. A log entry in YAML or XML isn't listed, and gives its time to the next plan.** An earlier closing note
mentions this, and it's still there. Put a blank line and the update, with no header or footer, after:

    2027-01-05 09:00:00.031 UTC [41] LOG:  duration: 9000.000 ms  plan:
    \tQuery Text: "select * from big"
    \tPlan:
    \t  Node Type: "Seq Scan"
    \t  Relation Name: "big"

- Right: the entry is listed (rule 8), and the update's time is 30.000 ms.
- Seen: nothing is listed, and the update's time is 9,000.000 ms. If it's indented by a tab, it also has
  the YAML as its SQL (rule 12).

### For the owner to decide
README.md names these gaps. I saw each, and each could send you to the wrong place.
- A BEFORE trigger took 970 ms of a 1,000 ms Update. The Update has 50% and the trigger 49%, so `s` selects
  the Update. Nothing has `!`, and only the panels warn.
- A note of your own above a trigger's line hides the trigger, and nothing is listed.
- A plan with no footer, followed by one whose first step lost its figures, opens as one plan, with the
  second's steps, Execution Time and trigger (rule 15). A line in a damaged string can pass for a trigger.
- A SubPlan that gives one value always runs to its end, but says `stopped`. When its scan expected 5,000 rows
  and found 1, `e` said "No estimate in this plan went badly wrong."

It doesn't name these. A report may not be able to settle them, so they may only need to be among its limits.
- A function's `SELECT … INTO` stops at its first row, with no Limit in the plan. Its logged scan, which
  expected 500,000 rows, has `◆ ↓500,000×` (rule 5). A cursor that's closed early gives such a plan too.
- A BRIN index reports ten rows for each page, whatever they hold. Its Bitmap Index Scan (118,000 expected,
  6,400 reported) has `◆ ↓18×`, under a Bitmap Heap Scan whose estimate of 100,000 was exact.
- Statements that are sent in one string are each logged with all of it as their Query Text. So a scan of
  orders and a scan of users are one query, which "flips" by 900×.
- A link such as `current.log`, to a log in the same folder, counts each of its plans twice.

## 2027-01-09, a second review, at 47ca00f
I looked where the first review didn't: time that's shared through CTEs and InitPlans, steps whose counts
aren't their inputs', foreign tables, 26 of psql's output styles, and a file that's replaced as it's read.
I didn't try its six bugs again, and the code hasn't changed since.

There was no panic on 20,000 mutated reports, or on 3,000 keys among them. A folder of 30,000 files, a log of
100,000 different queries, a Filter of 2 MB, and plans of 10,000 CTEs or SubPlans each opened in under two
seconds. Bug 3's files are from psql 15, with a stand-in for the server. No plan came from a real server, so
the plans in bugs 1, 2, 4 to 7 and 9 are from my knowledge of PostgreSQL.

### Bugs, worst first
Rules are numbered as in NOTES.md. In bugs 1, 2 and 4 to 6 the program may be following one of its finer
rules there, but the answer breaks a rule that must always hold.

**1. An InitPlan's time comes off the wrong step, and `s` goes to an Append that did no work.** This is
`where day = (select …)` on a partitioned table. The Append needs the value to choose a partition:

    Append  (cost=0.00..90.00 rows=2000 width=8) (actual time=600.030..1300.100 rows=1000 loops=1)
      InitPlan 1 (returns $0)
        ->  Seq Scan on settings  (cost=0.00..90.00 rows=1 width=8) (actual time=0.010..600.000 rows=1 loops=1)
      ->  Seq Scan on events_1  (cost=0.00..90.00 rows=1000 width=8) (never executed)
            Filter: (day = $0)
      ->  Seq Scan on events_2  (cost=0.00..90.00 rows=1000 width=8) (actual time=0.010..700.000 rows=1000 loops=1)
            Filter: (day = $0)
    Execution Time: 1300.200 ms

- Right: events_2 has 700.000 ms and is the slowest, and the Append has 0.100 (rule 2). The report settles it:
  events_2 gave its first row after 0.010 ms, so it can't have waited 600 ms for `$0`, and the Append did.
- Seen: the Append has 600.100 ms and 46%, and `s` selects it. events_2 has 100.000 ms and 8%. Nothing warns.

**2. Timings that add up are flagged, and a step gets a negative time.** This is "the rows above the average",
`with t as (…) select * from t where total > (select avg(total) from t)`:

    CTE Scan on t  (cost=0.00..90.00 rows=30000 width=8) (actual time=932.000..940.000 rows=40000 loops=1)
      Filter: (total > $1)
      CTE t
        ->  HashAggregate  (cost=0.00..90.00 rows=100000 width=8) (actual time=900.000..920.000 rows=100000 loops=1)
              ->  Seq Scan on orders  (cost=0.00..90.00 rows=900000 width=8) (actual time=0.010..500.000 rows=900000 loops=1)
      InitPlan 2 (returns $1)
        ->  Aggregate  (cost=0.00..90.00 rows=1 width=8) (actual time=32.000..32.000 rows=1 loops=1)
              ->  CTE Scan on t t_1  (cost=0.00..90.00 rows=100000 width=8) (actual time=0.010..27.000 rows=100000 loops=1)
    Execution Time: 941.000 ms

- Right: no `!`, and the two CTE Scans have 15 ms between them, with neither negative (rules 2 and 3). The
  first ran 900 ms of the CTE and the InitPlan's 32, which leaves it 8. t_1 ran the other 20, which leaves it 7.
- Seen: the first step has `-12.000 !` and "These timings don't add up". t_1 keeps all of its 27.000 ms.

**3. Some of psql's styles silently lose triggers and conditions, and others lose the plan.** I saved this with
`psql -e` and each set of options:

    Update on orders  (cost=0.00..90.00 rows=0 width=8) (actual time=0.010..30.000 rows=0 loops=1)
      ->  Seq Scan on orders  (cost=0.00..90.00 rows=4 width=8) (actual time=0.010..20.000 rows=4 loops=1)
            Filter: (status = 'new'::text)
    Planning Time: 0.100 ms
    Trigger for constraint fk: time=900.000 calls=4
    Execution Time: 931.000 ms

- Right: three rows, with the trigger the slowest, as with `-x` or `-t` alone (the ticket, and rule 8).
  README.md says that it reads what psql saves, and these files aren't damaged or edited.
- Seen with `-x -t`, where each line begins `QUERY PLAN | ` and a rule `-----------+---…` parts each two: the plan
  opens with no trigger and no Filter, and nothing is listed. "Slowest step" is the 20 ms scan.
- Seen with `-x -P border=0`: a plan opens whose only step is "QUERY PLAN Update on orders", ranked at 30.000 ms.
  One line is listed as skipped.
- The plan is skipped as "not a whole PostgreSQL step" with `-x` and any of `-P linestyle=unicode`, `-P border=2`,
  `-A` or `--csv`. So it is with a double Unicode border, and with `-P format=wrapped` at 80 columns.

**4. A CTE Scan is named as a source when it only hands on an upsert's rows.** This is
`with ins as (insert … on conflict do nothing returning id) select * from ins`:

    CTE Scan on ins  (cost=0.00..90.00 rows=1000 width=8) (actual time=0.010..9.100 rows=3 loops=1)
      CTE ins
        ->  Insert on users  (cost=0.00..90.00 rows=1000 width=8) (actual time=0.010..9.000 rows=3 loops=1)
              Conflict Resolution: NOTHING
              Tuples Inserted: 3
              Conflicting Tuples: 997
              ->  Seq Scan on staging  (cost=0.00..90.00 rows=1000 width=8) (actual time=0.010..1.000 rows=1000 loops=1)

- Right: the CTE Scan has no `◆` (rule 4). It has the same two counts as its CTE, where the rows were lost.
- Seen: it has `◆ ↓333×` and "The bad estimate began here", and `e` selects it. The Insert has no mark.

**5. A window that stopped at its Run Condition is blamed if its input is sorted.** This is the usual plan for
`row_number() over (order by …) <= 10`, from PostgreSQL 15:

    WindowAgg  (cost=0.00..90.00 rows=100000 width=8) (actual time=0.010..60.100 rows=10 loops=1)
      Run Condition: (row_number() OVER (?) <= 10)
      ->  Sort  (cost=0.00..90.00 rows=100000 width=8) (actual time=0.010..60.000 rows=11 loops=1)
            ->  Seq Scan on orders  (cost=0.00..90.00 rows=100000 width=8) (actual time=0.010..20.000 rows=100000 loops=1)

- Right: no `◆`, since it stopped early (rule 5). It has none if an Index Scan takes the place of the Sort.
- Seen: the Sort says `stopped`, but the WindowAgg has `◆ ↓10,000×`, and `e` selects it.

**6. A join's bad estimate has no source if its Hash left out rows with a NULL key.** A Hash only counts the rows
that it keeps, and here few orders have a coupon:

    Hash Join  (cost=0.00..90.00 rows=5000 width=8) (actual time=0.010..200.000 rows=50 loops=1)
      ->  Seq Scan on coupons  (cost=0.00..90.00 rows=1000000 width=8) (actual time=0.010..100.000 rows=1000000 loops=1)
      ->  Hash  (cost=0.00..90.00 rows=100000 width=8) (actual time=0.010..50.000 rows=100 loops=1)
            ->  Seq Scan on orders  (cost=0.00..90.00 rows=100000 width=8) (actual time=0.010..40.000 rows=100000 loops=1)

- Right: the join has `◆ ↓100×`, and `e` selects it (rule 6). Both scans were exact, and a Hash makes no guess.
- Seen: the join says "Inherited from step 3, Hash, which only passes rows on", and `e` says "Step 3 is badly
  off, but no one step is the source."

**7. The filter misses foreign tables, and plans on different ones share a shape.** postgres_fdw names the tables
on the next line when it sends a join or an aggregate to the other server:

    Foreign Scan  (cost=0.00..90.00 rows=1 width=8) (actual time=0.010..900.000 rows=1 loops=1)
      Relations: Aggregate on (orders)
    Execution Time: 900.200 ms

    Foreign Scan  (cost=0.00..90.00 rows=1 width=8) (actual time=0.010..5.000 rows=1 loops=1)
      Relations: (users u) INNER JOIN (teams t)
    Execution Time: 5.200 ms

- Right: two shapes, since their tables differ (rule 7), and the filter `orders` keeps the first.
- Seen: one shape of 905.400 ms, with "no table". The filter says "No plan uses such a table."

**8. A file that's replaced by a longer one as it's read gives a mix of both.** I opened a log of 100,000 scans
of old_t, paused the program as it read, used `cp` to put a log of 120,000 scans of new_t over it, and let it go on.
- Right: it's read again (NOTES.md, Files), and has 120,000 plans of new_t. That works if the new log is shorter.
- Seen: 29,759 plans of old_t and 70,241 of new_t, with nothing listed.

**9. Time in a CTE that changes a table and isn't read is said to be outside the steps.**

    Result  (cost=0.00..90.00 rows=1 width=8) (actual time=0.010..0.010 rows=1 loops=1)
      CTE d
        ->  Delete on events  (cost=0.00..90.00 rows=0 width=8) (actual time=0.010..900.000 rows=0 loops=1)
              ->  Seq Scan on events  (cost=0.00..90.00 rows=1000 width=8) (actual time=0.010..100.000 rows=1000 loops=1)
    Execution Time: 900.200 ms

- Right: 0.190 ms was outside the steps, since steps 2 and 3 have 900 ms.
- Seen: the first step's panel says "900.200 ms, of which 900.190 was outside the steps". The rows are right.

### For the owner to decide
README.md names neither of these, and I saw both.
- JIT time is never shown, and PostgreSQL counts most of it in the first step that needs the compiled code. With
  `Timing: … Total 3010.000 ms` under `JIT:`, in a query of 3,212 ms, `s` selected a scan of five rows: "3,000.020 ms,
  all its own", and 94%. As in the ticket, the report says where the time went, and you'd tune the wrong thing.
- With `log_nested_statements`, a function's statements are counted again in the call. A `select f()` of 1,000 ms
  and its statement of 990 ms came to 1,990 ms, with 50% each.
