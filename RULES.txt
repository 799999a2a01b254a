OVER THE GARDEN FENCE

You have a plot of nine beds, 10 coins and 12 weeks. The plots lie in a ring.
Your column a runs along your west neighbor's fence, and c along your east
neighbor's. Whoever has the most coins after the village show wins.

PLANS
Each week you file a sealed plan of up to 4 jobs, which are done in order:

    fence plan 1 sow pumpkin a2, sow flowers b2, sow beans c1, hoe a

  sow CROP BED   plant an empty bed, for free
  pick BED       sell a ripe crop for what it's worth
  pull BED       dig up whatever is there
  hoe COLUMN     clear the weeds from three beds
  water COLUMN   keep three beds growing, if this week is hot
  rest           do nothing, so that the others needn't wait for you

A new plan replaces your old one whole. The week closes when everyone has filed,
or at its deadline. Then all the jobs are done, the payments are made, the crops
grow and the weeds spread, in that order. Everyone's plans are then shown.

Once you've joined, you can try a plan first, which files nothing:

    fence try sow tomato c1, pay bob 3

It prints your part of the open week's account, as it would be with that plan if
nobody else did anything. It doesn't tell you where weeds will blow in.

WEEKS AWAY
`fence plan` only takes the open week. But once you've joined, you can leave a
plan ahead of up to 8 jobs, for one week or for a range:

    fence ahead 5-7 pick b1, sow lettuce b1, water b, hoe b

Each of those weeks gets it in place of its old one, and `rest` removes theirs.
If the first has closed, you're late, and none changes. `fence ahead` lists
yours. Nobody else learns of one unless it counts.

It isn't filing, so the week still waits for you. It counts at the deadline, if
you filed no plan for that week, not even `rest`. Its jobs are then tried in
order, each on the plot as the earlier ones left it. One is skipped, and takes
no time, for the first of these reasons that applies:

  no time        4 are done already
  bed in use     you'd sow where something is growing
  bed empty      there's nothing to pick or pull
  not ripe       the crop can't be picked
  no weeds       there's nothing to hoe in that column
  not hot        the week needs no watering

Payments are taken in order too. One is skipped for too few coins unless it and
those already taken fit in the purse that you began the week with, whether or
not their terms are met. What's left counts as any plan does, and the account
lists what was skipped. If you're late for that week, you're told what was left.

CROPS      ripe after   gains each week
           (weeks)      in sun       in shade
  lettuce  2            2            5
  beans    3            4 + pollen   2          once picked, ripe again in 2
  tomato   3            4 + pollen   1
  pumpkin  never        2 + pollen   0          in pounds, for the show
  flowers  never                                give pollen for 5 weeks

A plant can grow in the week that it's sown, and stops once it's ripe. In a hot
week it only grows if it's watered or shaded. A week without growth doesn't
count toward ripening, or fading.

OVER THE FENCE
Shade   Beans that have grown for a week shade the beds east and west of them.
Pollen  Flowers that have grown for a week reach the eight beds around them. A
        bed gets 1 from its own plot's flowers and 2 from a neighbor's, so 3 at
        the most.
Weeds   They blow in on the same beds of every plot, most of all in wet weeks,
        and get worse each week until they're hoed. At v they do no harm. At vv
        nothing grows in their bed, and its flowers give no pollen. At vvv they
        also spread to the eight beds around.

BARGAINS
Haggle with `fence say`, where everyone hears. Talk binds nobody, but a plan can
also have payments, which take none of your 4 jobs:

    pay bob 3
    pay bob 3 if flowers c2
    pay bob 3 unless beans c2

The bed is the payee's, as it is once that week's jobs are done. All of a plan's
payments together have to fit in the purse that you began the week with.

THE SHOW
After week 12, your ripe crops are sold, and your heaviest pumpkin earns a coin
a pound. At 45 pounds it wins a rosette and 25 more, and it can't get there
without a neighbor's flowers. The heaviest of all earns another 10.
