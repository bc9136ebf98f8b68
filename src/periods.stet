// Figures are for whole days, in UTC. A visit belongs to the day on which it starts.
import time { Date }

// Both days are included.
pub data Period { first: Date, last: Date } where first <= last
