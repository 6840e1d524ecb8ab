# Reviews

## 2027-01-09, at ef61964
I read the code, and ran the built program on a terminal. I tried the ticket's case 4, triggers among each
kind of footer line, sessions from psql, logs as text, CSV, YAML and XML, odd plans, and a folder with links,
a pipe and control characters in names. About 5,800 random keys, with resizing down to 1×1, gave no panic.
A log of 200,000 entries, SQL near 1 MB, and plans of 10,000 partitions or InitPlans each opened in under
a second. No plan came from a real server, so what PostgreSQL would print is from my knowledge of it.

### Bugs, worst first
Rules are numbered as in NOTES.md. Each `\t` below is a tab.

**1. A plan is shown with another plan's SQL.** Paste two statements into psql at once. It shows both, and
then both plans. This is what psql 15 printed, with a stand-in for the server (the rules are shortened):

    shop=# explain analyze select * from orders;
    explain analyze select * from users;
                    QUERY PLAN
    ------------------------------------------
     Seq Scan on orders  (cost=0.00..90.00 rows=10 width=8) (actual time=0.010..900.000 rows=10 loops=1)
     Planning Time: 0.100 ms
     Execution Time: 900.100 ms
    (3 rows)

                    QUERY PLAN
    ------------------------------------------
     Seq Scan on users  (cost=0.00..90.00 rows=10 width=8) (actual time=0.010..1.000 rows=10 loops=1)
     Planning Time: 0.100 ms
     Execution Time: 1.100 ms
    (3 rows)

- Right: the scan of orders has its own SQL, or none (rule 12).
- Seen: its SQL is `select * from users`, which `v` ranks first, at 900.100 ms and 100%. The scan of users
  has no SQL. There's no warning. Notes with two statements above their two plans do the same.

**2. A merge join's inner scan is named as a source when it was only reread.** PostgreSQL rereads the inner
side for each outer row with the same key, and counts those rows again. Here stores has 1,000 rows, just as
expected, and 20 for each region:

    Merge Join  (cost=0.00..90.00 rows=800 width=8) (actual time=0.010..400.000 rows=2000000 loops=1)
      ->  Index Scan using o_region on orders  (cost=0.00..90.00 rows=40 width=8) (actual time=0.010..40.000 rows=100000 loops=1)
      ->  Index Scan using s_region on stores  (cost=0.00..90.00 rows=1000 width=8) (actual time=0.010..200.000 rows=2000000 loops=1)

- Right: only orders has `◆`, since the count for stores follows from that error (SPEC.md, and rule 4). The
  tests already ask that a Sort which is reread in that place isn't blamed.
- Seen: stores has `◆ ↑2,000×` too, and "The bad estimate began here". With an estimate of 100 for orders
  and 2,000 for the join, `e` goes to stores first. The claims require this answer: they say that such a
  scan is always a source.

**3. A CSV log (`log_destination = csvlog`) opens, but silently loses triggers, and skips whole plans.**

    2027-01-05 09:00:00.031 UTC,"app","shop",41,"[local]",5f.29,1,"UPDATE",2027-01-05 08:00:00 UTC,3/4,0,LOG,00000,"duration: 91000.000 ms  plan:
    Query Text: update orders set a=1
    Update on orders  (cost=0.00..90.00 rows=0 width=8) (actual time=0.010..30.000 rows=0 loops=1)
      ->  Seq Scan on orders  (cost=0.00..90.00 rows=4 width=8) (actual time=0.010..20.000 rows=4 loops=1)
    Trigger for constraint fk: time=90950.000 calls=4",,,,,,,,,"psql","client backend",,0

- Right: three rows, and `s` selects the trigger, as in the ticket. The file isn't damaged or edited. If CSV
  logs aren't to be read, it should be listed as skipped.
- Seen: the plan opens with its SQL and 91,000.000 ms, but has no trigger, and isn't listed. `s` selects the
  20 ms scan, with a share of 67%, which is the ticket's own complaint.
- An entry that ends with a step is skipped as "not a whole PostgreSQL step" (rule 8). In one that ends with
  a detail, such as a Filter, the next log record, with its unrelated SQL, is shown among that step's details.

**4. A sorted EXCEPT's second input is blamed when it was stopped early.** From PostgreSQL 18 a SetOp has two
inputs, and ends when the first does:

    SetOp Except  (cost=0.00..90.00 rows=100 width=8) (actual time=0.010..0.200 rows=3.00 loops=1)
      ->  Index Only Scan using a_pkey on a  (cost=0.00..90.00 rows=100 width=8) (actual time=0.010..0.050 rows=100.00 loops=1)
      ->  Index Only Scan using b_pkey on b  (cost=0.00..90.00 rows=1000000 width=8) (actual time=0.010..0.050 rows=101.00 loops=1)

- Right: the scan of b says `stopped`, as it would under a merge join (rule 5).
- Seen: it has `◆ ↓9,900×`, `e` selects it, and the SetOp's own error is put down as inherited.

**5. Other text in a log costs a whole plan its place, or its time.** "The update" is the two steps in bug 3.
- An ordinary entry with the update is followed by a checkpoint's message, and then by
  `2027-01-05 09:07:05.000 UTC [43] LOG:  statement: select count(*) from saved_plans where body like '%(never executed)%'`.
  Right: the plan opens, since its entry ended two messages earlier (rule 8). Seen: it's skipped, and listed twice.
- An entry of 91,000.000 ms, with the update and bug 3's trigger, has this line in its Query Text:
  `\t-- was: Seq Scan on orders  (cost=0.00..90.00 rows=4 width=6)`. Right: README.md lets it lose its SQL,
  but its time is still auto_explain's duration. Seen: it's ranked at 30.000 ms, with no `!`, though its
  trigger took 90,950.000 ms. The comment is listed as a plan that was left out.

**6. A log entry in YAML or XML isn't listed, and gives its time to the next plan.** An earlier closing note
mentions this, and it's still there. Put a blank line and the update, with no header or footer, after:

    2027-01-05 09:00:00.031 UTC [41] LOG:  duration: 9000.000 ms  plan:
    \tQuery Text: "select * from big"
    \tPlan:
    \t  Node Type: "Seq Scan"
    \t  Relation Name: "big"

- Right: the entry is listed (rule 8), and the update's time is 30.000 ms.
- Seen: nothing is listed, and the update's time is 9,000.000 ms. If it's indented by a tab, it also has
  the YAML as its SQL (rule 12).

### For the owner to decide
README.md names these gaps. I saw each, and each could send you to the wrong place.
- A BEFORE trigger took 970 ms of a 1,000 ms Update. The Update has 50% and the trigger 49%, so `s` selects
  the Update. Nothing has `!`, and only the panels warn.
- A note of your own above a trigger's line hides the trigger, and nothing is listed.
- A plan with no footer, followed by one whose first step lost its figures, opens as one plan, with the
  second's steps, Execution Time and trigger (rule 15). A line in a damaged string can pass for a trigger.
- A SubPlan that gives one value always runs to its end, but says `stopped`. When its scan expected 5,000 rows
  and found 1, `e` said "No estimate in this plan went badly wrong."

It doesn't name these. A report may not be able to settle them, so they may only need to be among its limits.
- A function's `SELECT … INTO` stops at its first row, with no Limit in the plan. Its logged scan, which
  expected 500,000 rows, has `◆ ↓500,000×` (rule 5). A cursor that's closed early gives such a plan too.
- A BRIN index reports ten rows for each page, whatever they hold. Its Bitmap Index Scan (118,000 expected,
  6,400 reported) has `◆ ↓18×`, under a Bitmap Heap Scan whose estimate of 100,000 was exact.
- Statements that are sent in one string are each logged with all of it as their Query Text. So a scan of
  orders and a scan of users are one query, which "flips" by 900×.
- A link such as `current.log`, to a log in the same folder, counts each of its plans twice.
