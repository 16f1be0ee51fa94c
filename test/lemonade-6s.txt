450 frames (15s) -> 180 frames (6s)
The quiet passages weren't enough, so busy ones changed speed too.

Adjusted passages
  was      now      frames     change  pace
  24-60    24-25    36 -> 1    -35     quiet
  60-75    25-30    15 -> 5    -10     busy
  75-180   30-70    105 -> 40  -65     quiet
  180-195  70-75    15 -> 5    -10     busy
  195-225  75-87    30 -> 12   -18     busy
  225-240  87-88    15 -> 1    -14     quiet
  240-250  88-91    10 -> 3    -7      busy
  250-300  91-106   50 -> 15   -35     quiet
  300-315  106-107  15 -> 1    -14     quiet
  315-325  107-110  10 -> 3    -7      busy
  325-375  110-125  50 -> 15   -35     quiet
  375-390  125-126  15 -> 1    -14     quiet
  414-450  150-180  36 -> 30   -6      quiet

Protected passages
  was      now      frames    timeline  name
  0-24     0-24     24 -> 24  logo      lemon spin
  390-414  126-150  24 -> 24  logo      lemon spin

Texts
  was      now      frames     minimum  timeline  words
  75-180   30-70    105 -> 40  40       lemonade  Summer in a bottle
  250-300  91-106   50 -> 15   15       badge     2 for 1
  325-375  110-125  50 -> 15   15       badge     2 for 1
  414-450  150-180  36 -> 30   30       lemonade  Ask your grocer

Timelines
  name      frames      now plays at  what happened
  lemonade  450 -> 180  0             rewritten, with 3 keyframes added at protected edges
  logo      60 -> 25    0             rewritten
  logo~2    60 -> 54    126           copied from logo
  badge     60 -> 18    88 107        rewritten
  pop       10 -> 3     88 107        rewritten
