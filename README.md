# Wood Chip Pile Ages

An HTTP service that follows deliveries through a pulp mill's chip piles, and reports the age and
species mix of what was fed to the mill.
