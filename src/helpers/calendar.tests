// Dates in a scene, which starts on 1 March 2027.
import time
import server/scenarios { checkpoint, wait }

pub const end_of_april = time.parse("2027-05-01T12:00:00Z") else never

pub fn wait_until(moment: Moment) { wait(Duration.from_ms(moment.ms() - checkpoint().at)) }
