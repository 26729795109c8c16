# A table with six players a side. The rink is 1024 mm by 512 mm, with 0,0 at the top left.
# Each line is drawn for the home side, which defends the left net.
#
# side name        stick length  the slot's corners
both left-wing     stick 56      slot 540,52 900,52 955,95 975,170
both left-defence  stick 56      slot 55,200 75,140 130,115 200,130 420,150
both goalie        stick 20      slot 152,212 152,300
both centre        stick 56      slot 470,270 800,236
both right-defence stick 56      slot 200,350 420,350
both right-wing    stick 56      slot 540,460 910,460
