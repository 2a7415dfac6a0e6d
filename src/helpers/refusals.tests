// The refusals that several files expect.

pub const locked_by_step_2 = "Step 2 has drawn on this weighing, so it can't change."
pub const locked_by_run_2 = "Run 2 has been started, so this weighing can't change."
pub const step_2_stays = "Students have reached step 2, so it has to stay where it is."
pub const was_cancelled = "That run has since been cancelled."
