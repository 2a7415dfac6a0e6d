// One line of a notebook's history.
import ./notebook { Figures, Reason, TopUp }

// Lines are kept for good, so a student can't add one to a history that has gained this many in a
// day. Staff need no limit, since each of their lines answers one of the student's.
pub const daily_lines = 200

pub type Action =
  | logged(Figures)
  | confirmed(Figures)
  | sent_back(Reason)
  | asked(TopUp)
  | withdrew
  | granted(TopUp)
  | declined(Reason)
  | took_back(TopUp)
  | cancelled

pub data Event { at: Moment, user_id: Text, step: Size, run: Size = 0, action: Action }

pub fn Event.confirms(self, step: Int, run: Int) -> Bool {
  @step == step and @run == run and @action is :confirmed(_)
}

pub fn Event.cancels_later_than(self, step: Int, run: Int) -> Bool {
  @action is :cancelled and (@step > step or (@step == step and @run > run))
}
