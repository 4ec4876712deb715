// What the frame loop has to tell the rest of the page.
import ../shop/jobs { Chore }
import ../shop/readout { Readout }
import ../shop/session { Session }

pub data Caption { title: Text, remark: Text }

pub var readout: Readout? = none
pub var waiting: List<Chore> = []
pub var can_undo = false
pub var can_redo = false
pub var has_own_work = false

// This is none unless the jeweler is at work.
pub var caption: Caption? = none

// The workshop's version and the stop, as they were for the readout.
var last_read = (-1, 0)

pub fn publish(session: Session) {
  @waiting = session.shop.queue.waiting()
  @can_undo = session.can_undo()
  @can_redo = session.can_redo()
  @has_own_work = session.has_own_work()
  @caption = session.jeweler.map(it => Caption { title: it.recipe.title, remark: it.remark })
  if @last_read != (session.shop.version, session.stop) {
    @readout = Readout.of(session.shop.piece, session.stop, rolling: session.shop.job?.pass())
    @last_read = (session.shop.version, session.stop)
  }
}
