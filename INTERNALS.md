# Inside the package
This page is for whoever changes the package. README.md is for its users, and NOTES.md has the rules
that every change has to keep.

## Where things are
Each row uses the rows below it.

| Files | What they hold |
|-|-|
| nesting.stet, sequence/ | The one module that users import. It has the public calls and their claims. |
| buffer.stet, buffer/ | The tree, together with what was just typed at the cursor. buffer/limits.stet has the limits on size and width. |
| window.stet, mark.stet | The heights around the cursor, and the answers that are kept ready there. |
| search.stet, lookup.stet | The searches of the tree, by height and by text. |
| node.stet, index.stet | The B-tree, and what a branch records about its children. |
| leaf.stet, heights.stet | A flat run of tokens, and its nesting. |
| summary.stet, extent.stet, measure.stet | What a run of tokens does to the nesting, and to the text. |

sequence/ and buffer/ are split by the same subjects, so to follow one, read its file in each.

rules.stet and layout.stet say what the right answers are, and the claims are written in their
words. lemmas/ has each module's lemmas, and proved.stet has the claims that users needn't prove
again.

## Adding a call
Generic code is only proved and built where it's used, so a new public call has to be added to each
of these. test/calls_are_listed.sh fails until it is.

| File | What it then does for the call |
|-|-|
| proved.stet | Proves it with extents and without. |
| test/release_no_claims_any_type.sh | Releases it for each type of value. |
| slow/every_call.sh | Releases it beside a claim, and under each `must` line. |
| slow/unrun_questions_beside_each_call.sh | Proves every question's claims beside that call alone. |
| test/helpers/questions.sh | If it's a question, claims its answer and that it returns. |

Give it a row in one of README.md's tables too, and say there what's proved of it.

## The release scripts
Each of these releases programs that import the package, in new projects. The gate runs those in
test/. It doesn't run those in slow/, so run them from the package's top after you change a claim, a
proof or a release trick. Each in test/ is kept under a minute, which is why some subjects have
several.

| Scripts | What they guard |
|-|-|
| test/release_no_claims*.sh | A program that claims nothing is released for any type of value, and needs none of our claims. |
| test/release_values_*.sh | One that has a claim is released for values that tasks share, or that hold a sequence. |
| test/release_must_*.sh | One that has that `must` line is released. |
| slow/every_call.sh | The last two hold for a program that makes every call. |
| test/release_unrun_*.sh, slow/unrun_*.sh | A claim can use a call that the program never runs. |
| test/release_known_to_return_*.sh | A user's proof knows that a question returns. slow/unrun_*.sh try every question. |
| test/release_claim_example.sh, slow/claims_that_rest_on_ours.sh | A user's claims can be proved from ours. |
| slow/false_claim.sh | A false claim stops a release. |

## Release tricks
A user's release proves many of our claims again, for their own type of value and under their own
`must` lines. That can fail where our own proof passes, so some code here is less simple than it
could be. **`stet prove` won't notice if you simplify it,** and only a script that releases a
program will.

A use is marked by a comment such as `// Release trick: claim if.`, which names a heading below.
Mark any use that you add. On a public call, put the comment in the body, so that it stays out of
the user's documentation. The first two tricks hold everywhere, and so aren't marked.

### Hidden conditions
A function that has a `proved require` is private or `internal`. If it were `pub`, each user's
release would have to prove it for their type, with the claims behind it.

### Hidden guards
A public call that has a guard isn't `inline`, which would put it under a user's own `must` line.

### Spec only
A `proved require` or a type's claim calls only spec functions. A user's `must not panic` accepts no
proof that supposes a call of code to return, even one as simple as `size()`. So such a line reads
`@buffer.size`, spells out a small function, or calls that function's twin.

The twin of a function `x` is a `spec fn` named `spec_x`, as `spec_count` is for `count`. That name
is its only mark. Never make one of the two call the other, or merge them.

### Inline limits
A call that adds tokens is `inline`, and just tests the limits and calls its `_within_limits` half.
So a user's own test, by `size` or `total_width`, can rule its panic out. That only works while the
call has no claim and edits no field, so its claims are in proved.stet. A `require` would stop users
who don't test the limits, if they say `must only panic explicitly`.

### Inline helper
A user's claim may ask a question that their code never runs. Stet won't try that claim if it
reaches an unused function with a `proved require` that calls a used function with another. An
`inline` function counts as part of its caller. So a question's helper that has a `proved require`
is `inline`, unless it's the only caller of each such function that it calls.
slow/unrun_questions_beside_each_call.sh finds a function that breaks this.

An `inline` that has no mark isn't known to matter to a release. It's there for speed, or to show
its body to our own proof. The next three tricks are for a helper that can't be `inline`.

### Record
The helper takes its arguments as a record, whose claim stands in for its `proved require`.

### Claim if
What the helper shares with other functions requires nothing, and claims its result only `if` its
condition holds.

### Plain require
The helper has a `require` in place of a `proved require`, though its callers always meet it.

### Known to return
A user's proof may need to know that a question returns. Stet works that out by a short search, so a
helper can need a step or a claim that our own proof doesn't. `stet prove --prune` only tries our
own proof, so run the scripts in slow/ before you accept what it removes.

### Counted depth
Each recursion down the tree takes a `limit` on its branch's tree height, and counts it down. A
user's `must` lines need a depth that's bounded by a number in the code, and not just in a proof.

### Any value
What we say of a measure has to be provable for every type of value, including one that tasks share
or that holds a sequence. measure.stet says what that rules out.

### No must line
No module that users import has a `must` line. It would demand proofs of our guards in their
release, without the claims that those proofs need. So the line is in proved.stet.
