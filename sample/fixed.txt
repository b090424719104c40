# The teacher wants to begin with mama and papa, and to pause for a review.
1: a m p i n
4:
