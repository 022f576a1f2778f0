# leaks

Hiding a salary achieves little if the bonus and its percentage are both shown. This Stet package
finds the secret fields that a recipient could rebuild from released ones, shows how, and chooses a
low-cost set of further fields to withhold. It counts what the recipient was given before, and what
anyone they share with or see was given. It works on the names of fields, and never sees their
contents.

## Using it

You declare your fields, which of them are secret, and how they determine each other. Then you
`review` each request to learn which fields are safe, and `approve` those before you send them.

To try it, make a program with `stet new DIR tool empty`, and add this package from that folder with
`stet add PATH_TO_THIS_FOLDER local/leaks`. Adding it and building a first program often takes about
three minutes on four cores, since some of its proofs are repeated on your machine. Put this in
src/main.stet, and `stet run` prints the lines below it:

```stet
import local/leaks { Dataset }

fn main() {
  var dataset = Dataset.new()
  dataset.add_secret("salary")
  dataset.add_field("bonus", value: 8)
  dataset.add_field("percent", value: 2)
  dataset.add_equation("bonus formula", ["salary", "bonus", "percent"])
  dataset.add_recipient("auditor")

  review = dataset.review("auditor", ["bonus", "percent"])
  for secret in review.already_exposed { Console.print("too late for {secret}") }
  for secret in review.exposed {
    if review.derivation(secret) is some(derivation) { Console.print("{derivation}") }
  }

  for withheld in review.withheld { Console.print("withhold {withheld.field}") }

  dataset.approve("auditor", review.safe)  // Only send the fields once this has succeeded.
  Console.print("send {review.safe.join(", ")}")
}
```
```text
bonus is in this request
percent is in this request
salary follows from bonus, percent (bonus formula)
withhold percent
send bonus
```
demo/main.stet is a longer example, with a group and an earlier leak.

| A `Dataset`'s call | What it does |
|-|-|
| `add_field(name, value)` | Declares a field, and what it costs to withhold: 0 or more, in any unit. |
| `add_secret(name)` | Declares a field that no recipient should learn. |
| `add_relationship(name, from, to)` | All of `from` together determine all of `to`. It only runs that way. |
| `add_equation(name, fields)` | Any one of the fields follows from all the others. |
| `add_sum(name, total, parts)` | `total` equals the parts added up. Each is a `Part { field, weight }`, whose weight is any Int but 0, and is 1 if it's left out. |
| `add_recipient(name)` | Declares a recipient. |
| `add_group(members)` | These recipients share all that they have. Groups that overlap share too. |
| `add_viewer(viewer, sees)` | The viewer has all that the one they see has. It only runs that way. |
| `review(recipient, fields, effort)` | Returns a `Review`, and records nothing. `effort` is optional. |
| `approve(recipient, fields)` | Records a release if it's safe for the recipient and their viewers, and otherwise fails with `:would_expose(secrets)`. |
| `record(recipient, fields)` | Records a release that has already happened, safe or not. |
| `released_to(recipient)` | Returns the fields that were approved or recorded for them, in the order that they were first released. Those of one release are in the order that they were declared. |

| In a `Review` | What it is |
|-|-|
| `already_exposed` | The secrets that the recipient can work out without this request. |
| `protected` | All the other secrets. They stay hidden if only `safe` is sent. |
| `exposed` | The protected secrets that the whole request would expose, to the recipient or to one of their viewers. |
| `derivation(secret)` | The steps that lead to an exposed or already exposed secret, as data that also prints. |
| `viewer_who_learns(secret)` | If the recipient couldn't work out an exposed secret, a viewer who could. The derivation is that viewer's. |
| `safe` | The requested fields that can be sent. |
| `requested_secrets` | The requested fields that are themselves secret. These are never approved. |
| `withheld` | The further fields to hold back, each with a secret that restoring it would expose. |
| `cost()`, `is_cheapest` | Their total value, and whether it's known that no safe choice costs less. |

A call that's refused fails with a `Problem`, and changes nothing. A name that wasn't declared is
always refused.

## What can still leak

The history is only kept in memory. To carry it between runs, save each recipient's `released_to`
before you send anything, and pass it to `record` next time. Declare each group and viewer that
still holds again too, since `released_to` doesn't list what a recipient got from others. For one
that has ended, see "When a view or a group ends".

Only what's declared is followed, and relationships and equations apply one at a time. If equations
can be solved together for a field that none gives alone, it will be called protected unless you
declare them as sums, or declare that as a relationship too. Estimates and ranges aren't considered.

Nothing is withheld for a secret in `already_exposed`, and `approve` doesn't mention it. So
declaring too much can remove protection. If a group doesn't really share everything, a viewer
doesn't really see everything, or a relationship only gives an estimate, a recipient may count as
knowing a secret, and then be sent the fields that give it exactly. Check `already_exposed` before
you approve.

Only `approve` refuses a leak. A call of `record`, or a later declaration such as a new viewer, can
expose a secret and still succeed. Review the recipients again to find out.

## Viewers and groups

| Declare | When |
|-|-|
| A viewer | One recipient gets all that another does, and nothing goes back, as when a manager reads her clerk's mail. |
| A group | Each member gets all that the others do. Two who see each other are the same as a group of two. |

Don't use a group for one-way sharing. Once the manager had been told a salary, it would count as
already exposed to the clerk, and he could be sent the fields that give it.

A viewer has all that the one they see has, through any chain of viewers and groups, and from before
the declaration too. The one who's seen gets nothing by it. But what he's sent reaches her as well,
so a field is withheld from him if it would complete a secret for her:

```stet
import local/leaks { Dataset }

fn main() {
  var dataset = Dataset.new()
  dataset.add_secret("salary")
  dataset.add_field("bonus", value: 8)
  dataset.add_field("percent", value: 2)
  dataset.add_equation("bonus formula", ["salary", "bonus", "percent"])
  dataset.add_recipient("manager")
  dataset.add_recipient("clerk")
  dataset.add_viewer("manager", sees: "clerk")
  dataset.approve("manager", ["bonus"])

  review = dataset.review("clerk", ["percent"])
  for secret in review.exposed {
    Console.print("the {review.viewer_who_learns(secret) else "clerk"} would learn {secret}")
    if review.derivation(secret) is some(derivation) { Console.print("{derivation}") }
  }

  for withheld in review.withheld { Console.print("withhold {withheld.field}") }
}
```
```text
the manager would learn salary
bonus was released to manager
percent is in this request
salary follows from bonus, percent (bonus formula)
withhold percent
```

A review's `already_exposed` and `protected` are about its recipient alone, so review the manager to
see what she knows. Nothing is withheld on her account for a secret that she can already work out.

### When a view or a group ends

For each recipient who loses it, `record` every field that had reached them through it, by any
chain. Then leave it out from the next run on. The fields are the `released_to` of the one they saw,
or of the group's other members, and of everyone whom those share with or see in turn. Every member
of a group that ends loses it.

Start that next run before anything more is approved or recorded, since a `Dataset` keeps a view for
good. While it's declared, a secret that's told to the one who was seen counts as already exposed to
the former viewer, and she can be sent the fields that really give it to her.

```stet
import local/leaks { Dataset }

fn new_run() -> Dataset {
  var dataset = Dataset.new()
  dataset.add_secret("salary")
  dataset.add_field("bonus", value: 8)
  dataset.add_field("percent", value: 2)
  dataset.add_equation("bonus formula", ["salary", "bonus", "percent"])
  for name in ["Ann", "Bo", "Cy"] { dataset.add_recipient(name) }
  dataset.add_viewer("Bo", sees: "Cy")
  dataset
}

fn main() {
  var first = new_run()
  first.add_viewer("Ann", sees: "Bo")
  first.approve("Cy", ["bonus"])

  // Ann stops seeing Bo. She keeps his fields, and Cy's, which had reached her through him.
  for source in ["Bo", "Cy"] { first.record("Ann", first.released_to(source)) }

  var second = new_run()
  for name in ["Ann", "Bo", "Cy"] { second.record(name, first.released_to(name)) }
  second.record("Bo", ["salary"])

  review = second.review("Ann", ["percent"])
  for secret in review.protected { Console.print("{secret} is still protected from Ann") }
  if review.derivation("salary") is some(derivation) { Console.print("{derivation}") }
  for withheld in review.withheld { Console.print("withhold {withheld.field}") }
}
```
```text
salary is still protected from Ann
bonus was released to Ann
percent is in this request
salary follows from bonus, percent (bonus formula)
withhold percent
```

## Sums

| Declare | When |
|-|-|
| A sum | Fields add up with whole weights that everyone knows, as in a total or a difference. Prefer it wherever it fits, since only sums are solved together. |
| An equation | Any one field follows from the others in some other way, as in bonus = salary × percent. |
| A relationship | It only runs one way, as a postcode gives a town. |

A recipient can work out a field when all the sums together, with the fields that they know, leave
it just one possible value. That's exact, however large the numbers grow. Fields may be any real
numbers, so signs, ranges and rounding aren't considered: a total of 0 isn't seen to give away
counts that can't be negative. What sums give feeds relationships and equations, and the other way
round. A sum needs a name that no other sum has, at least one part, and no field twice.

```stet
import local/leaks { Dataset, Part }

fn add_total(edit dataset: Dataset, name: Str, cells: [Text]) {
  dataset.add_field(name, value: 100)
  dataset.add_sum(name, total: name, parts: cells.map(field => Part { field }))
}

// The table's rows are "a b c" and "d e f". No one total gives a secret away.
fn main() {
  var dataset = Dataset.new()
  for cell in ["a", "b", "c", "d", "e"] { dataset.add_secret(cell) }
  dataset.add_field("f", value: 5)
  add_total(edit dataset, "row 1", ["a", "b", "c"])
  add_total(edit dataset, "row 2", ["d", "e", "f"])
  add_total(edit dataset, "column 1", ["a", "d"])
  add_total(edit dataset, "column 2", ["b", "e"])
  add_total(edit dataset, "column 3", ["c", "f"])
  dataset.add_recipient("public")

  review = dataset.review("public", ["f", "row 1", "row 2", "column 1", "column 2"])
  for secret in review.exposed {
    if review.derivation(secret) is some(derivation) { Console.print("{derivation}") }
  }

  for withheld in review.withheld { Console.print("withhold {withheld.field}") }
}
```
```text
f is in this request
row 1 is in this request
row 2 is in this request
column 1 is in this request
column 2 is in this request
c = row 1 + row 2 - f - column 1 - column 2 (sums: 1 × row 1, 1 × row 2, -1 × column 1, -1 × column 2)
withhold f
```

To check such a step on paper, write each of its sums as "weighted parts = total", multiply both
sides as it says, and add them. As data, its source is `:solved(formula)`, which says that
`formula.times` × the step's field equals `formula.terms` added up, and comes from `formula.sums`.
Each of those is a `Multiple { name, times }`, and the numbers are `big.Integer`s.

## Cost and time

With relationships and equations alone, even 100,000 fields usually take a few seconds at most. If
you have many linked sums or many viewers, look for your case below. A hard dataset can make a
review slow or its choice costly, but never unsafe.

### Whether a dataset is practical

These times are for a review at the default effort, in an optimized build. They usually grow in step
with the dataset. Each `review` or `approve` goes through all of it, however little is requested.
With 200,000 fields that takes 5 to 10 ms, so ask for many records in one call.

| Relationships and equations | Time |
|-|-|
| 50,000 separate leaks | About 0.3 s |
| A tangle of 50 fields | A few milliseconds |
| A tangle of 100,000 fields | A few seconds |
| Thousands of withheld fields that each lead to the same much-used field, and whose way to a secret doesn't depend on that field alone | Several seconds for 20,000 records, whatever the effort. It can grow with the square. |

A derivation lists the inputs of each step. So if 3,000 fields give 3,000 others by one
relationship, and those give a secret, its derivation takes 0.4 GB.

**Sums** that hang together like a chain or a tree take time in step with their size. That covers a
ledger, totals of subtotals, and sums that only share one allowance. The others form rings, as when
two sums share two fields, or a table has totals both ways. Those take longer the more of them are
linked, and a lower effort only saves part of that time. These sizes are for a request for every
field that isn't secret.

| Sums | About a second or less | About five seconds |
|-|-|-|
| A chain, such as a daily balance | 100,000 days | |
| A payroll with one allowance, a total of the bases and one of the grosses | 50,000 employees | |
| The same with two allowances | 1,000 employees | 2,500 employees, in 0.7 GB |
| A table with its totals | 100 by 100 | 200 by 200, in 0.6 GB |
| A table with three dimensions | 10 by 10 by 10 | 15 by 15 by 15 |
| Separate groups | 20,000 of two sums each | 20,000 of ten sums each, in 1.8 GB |
| A chain whose payments also have totals | 365 days | 1,500 days, in 0.4 GB |
| Separate chains like that | 200 of 90 days | 800 of 90 days or 50 of 365, in 1 GB |
| Sums that all have the same parts, with different small weights | 50 sums of 50 parts | 150 sums of 150 parts |
| Sums that each have five secrets, drawn at random | 150 sums | 250 sums |
| A table whose weights all have 19 digits | 30 by 30 | 50 by 50 |

Past the last column, time grows with the square of the number of linked sums, or faster. More
dimensions are slower too: a table of 7 by 7 by 7 by 7 with all its totals and 30 secrets takes
nearly two minutes.

**Viewers** each add a little time to a call for the one they see. Declaring a chain of 100,000 and
reviewing either end takes about 0.2 s. If the dataset has sums, a call for someone who's seen takes
about 25 ms more for 300,000 fields. These cases grow with the square, or faster:

| Many viewers who | Time and memory |
|-|-|
| Each see the same large history too | 1,000 viewers and 100,000 fields take about 9 s. Views that a long chain already gives can have the same effect, so leave them out. |
| Can each work out much of a set of sums that's linked to both the request and a secret | With 1,000 viewers and a ledger of 500 days, a review or an approval takes about a second. If the ledger's payments have a total too, it takes minutes. |
| Each have a row of a table with totals | A table of 100 by 100 with 100 viewers takes about a minute and 2.5 GB. |
| Would each learn a different secret | 10,000 take a second or two with equations, and 20 s with sums. If the secrets all rest on one long total, 5,000 viewers and 5,000 parts take 6 GB. |
| Each need different fields to be withheld | 1,000 viewers and 3,000 fields take under a second, and three times as many of both take 9 s and 1.5 GB. This doesn't slow `approve`. |
| Are like that, but see each other in a chain, and each have another way to the same secret | 400 take 7 s and 1,000 take minutes, whatever the effort. This doesn't slow `approve` either. |

### When a choice may be costly

Finding the cheapest fields to withhold is NP-hard, so `effort` limits the search. It takes about
that many steps, and up to a quarter more if it hasn't finished. With viewers it can take that much
again each time that the number at risk doubles, and once more besides.

If `is_cheapest` is true, no safe choice costs less. If it's false, the choice may still be the
cheapest, but there's no limit on how much more it may cost. A higher `effort` may then find a
cheaper one. At the default effort it's true for the 50,000 separate leaks and the tangle of 50
above, and false for the tangle of 100,000. Effort runs out sooner among sums that form rings.

When 400 viewers each have one part of a total, a review withholds the two cheapest parts in about a
second. From about 80 such viewers, it may miss a single field that would cost less.

A ledger of sums with one secret gets its least cost when its payments have monthly totals, and when
those have a yearly one. That holds in any order of declaration and at all the sizes above, though
from 31 days `is_cheapest` is often false. These can cost more at the default effort:

| The ledger | From | For example |
|-|-|-|
| Has several secrets | 32 days | 39 where 35 would do |
| Is declared as equations | 31 days | 28 where 23 would do |
| Has payments that are each in two totals, such as their month's and their year's | 35 days | At 90 days, 84 where 63 would do |
| Has sums that don't cancel around a ring, as when each balance is twice the last plus a payment | 31 days | At 60 days it can lose half of its balances, and at 120 most of them |
| Is one of many in the request | About 1,500 of 90 days. If the totals are too valuable to withhold, about 1,100, or 250 of 365 days | Every one of them can lose most of its balances |

## What's proved

These hold for every dataset and every call. meaning.stet, common/id_sets.stet, algebra/sums.stet
and the ends of inference/rules.stet and the files in model/ define their terms.

- `approve` succeeds exactly when its names are declared, its fields include no secret, and no mix
  of sums, relationships and equations leads the recipient, or anyone who sees them, to a secret
  that they didn't already have. Afterward no recipient at all can work out a secret that they
  couldn't before. A review's `safe` fields pass that same test.
- Sums give a field exactly when it can't change while every sum stays true and the known fields
  stay as they are. The claims speak of changes by whole numbers of any size. That real numbers
  allow no more is a fact of algebra, which isn't proved here.
- A recipient counts as having what was released to them, and to anyone they share with or see,
  through any chain of groups and viewers. They count as having no other release.
- After `add_viewer`, the viewer has all that the one they see has. The one who's seen can work out
  just what they could before.
- Restoring any one withheld field would expose the protected secret that's named beside it, to the
  recipient or to someone who sees them.
- `already_exposed` has exactly the secrets that the recipient can already work out, and `protected`
  has all the others. A viewer may already know a secret that's protected from the recipient.
- `exposed` has exactly the protected secrets that the whole request would give to the recipient, or
  to a viewer who didn't have them.
- Each requested field is listed as just one of safe, secret or withheld, and no other declared
  field is.
- Each exposed or already exposed secret has a derivation, and no other name has one. It ends at the
  secret, and each step is true. That is, the step's field was requested, or was released to the
  recipient that it names, or follows from earlier steps by the relationship or formula that it
  gives. A derivation for an already exposed secret uses nothing from the request.
- If `viewer_who_learns` names someone, they see the recipient. The request would give the secret to
  them and not to the recipient, and the derivation uses only what they would have. If it names
  nobody, the derivation uses only what the recipient would have.
- A step's sums, multiplied as it says and added, give exactly its formula. No multiplier is 0, and
  the multiple of the step's own field is positive.
- Each `add_` call declares just what the table above says. It's refused only for a name that's
  unknown or is already declared, a negative value, a relationship that determines nothing, or a sum
  with no parts, a zero weight or a field twice.
- `approve` and `record` add just their fields to just that recipient's history. `released_to` lists
  exactly that history, with each field once.
- A call that's refused changes nothing, and no call forgets a declaration or a release.
- Every call ends, and none panics, unless memory runs out. `stet add` proves the lack of panics
  again on your machine, and so does your program's first `stet prove`.

The proofs stop at the package's calls. It's up to you to declare every relationship, group and
viewer, to send only what was approved, and to save and reload the history. The proofs take the
claims of Stet's std, big and graph libraries as given, and a few of those are only their authors'
word.

## What's only tested

These are checked by tests, and aren't proved:

- `cost()`, each withheld field's `value`, `is_cheapest`, how low the cost is, and how long a call
  takes.
- That a derivation has no needless step, and names the recipient's own release before a peer's.
- That a step's multipliers have no common factor.
- That seeing oneself, or declaring a viewer again, leaves a review exactly as it was. (It's proved
  not to change who has what.)
- The order of every list but a derivation's steps, including `released_to`'s, and that a review's
  lists have no repeats or undeclared names. (`safe` is proved to have only declared ones.)
- Which `Problem` a call fails with, the secrets that `:would_expose` lists, and how problems and
  derivations print.

Thousands of random reviews are compared with a plain version that tries every subset, and their
derivations are replayed step by step. It solves sums another way, by comparing ranks. Random
histories are carried over to a new dataset, some with views and groups that end. Random forms are
repeated for thousands of records, and payrolls, ledgers and notices are declared in several orders,
to check time and cost. Drawn ledgers with totals are compared with their least cost, which is found
as a shortest path. The scripts in test/ time some of the datasets in "Cost and time", and the rest
were measured by hand. Many indexes and additions are still checked at run time, though those checks
are proved never to fail.
