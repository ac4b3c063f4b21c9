// The state of play, and the moves that change it.
import ./job { Job }
import ./orders { orders }

pub var job = Job(orders[0])
pub var tub = orders[0].tubs[0]
