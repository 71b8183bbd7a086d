# Who Has the Door Key

An HTTP service that plans how a restaurant's few door keys pass between staff on overlapping
shifts, so that whoever opens or locks up has one.
