// The course's chain of steps. An instructor can add to it, edit it and put it in order.
import calls
import icons { Icon }
import locale
import extra/sortable { Sortable }
import widgets/dialog
import ../../share/amounts { marks, mg }
import ../../share/plan { Link }
import ../../src/course
import ../../src/sample
import ./course_forms { EditStepDialog, NewStepDialog, SettingsDialog }
import ./layout { Shell }

view CourseScreen() at "/course" in Shell {
  live outline = await Server.course.outline()
  var is_adding = false
  var is_setting = false
  var edited_id: Text? = none  // A row can't hold this, since it changes lists once it's reached.

  <title>"Course"</title>
  <header>
    <hgroup>
      <h1>{@outline.settings.title}</h1>
      <p>"Everyone starts with {mg(@outline.issue)} of {@outline.settings.material}."</p>
    </hgroup>
    if @outline.may_edit {
      <button on.click={@is_setting = true}><Icon name={icons.settings_2}/>"Settings"</button>
      <button class="primary" on.click={@is_adding = true}>
        <Icon name={icons.plus}/>"Add a step"
      </button>
    }
  </header>
  if @outline.chain.is_empty() {
    <div class="empty">
      <p>"The course has no steps yet."</p>
      if @outline.may_edit {
        <p>"Add the first, or try the app with a made-up class."</p>
        <button on.click={await Server.sample.load()}>"Load a sample class"</button>
      }
    </div>
  }
  if @outline.has_sample {
    <div class="row">
      <p class="muted">"This class includes made-up students."</p>
      <button class="small" on.click={await Server.sample.remove()}>
        "Remove the sample students"
      </button>
    </div>
  }
  if @outline.fixed_steps > 0 {
    <ul class="chain">
      for link in @outline.chain[..@outline.fixed_steps] {
        <li>
          <StepSummary link={link}>
            if @outline.may_edit { <EditButton link={link} on.open={@edited_id = link.id}/> }
          </StepSummary>
        </li>
      }
    </ul>
  }
  if @outline.fixed_steps < @outline.chain.size {
    <p class="muted">"Nobody has reached these steps, so you can still reorder or remove them."</p>
    <MovableSteps links={@outline.chain[@outline.fixed_steps..]} on.open={@edited_id = value}/>
  }
  if @is_adding { <NewStepDialog on.close={@is_adding = false}/> }
  if @outline.chain.first_where(link => link.id == @edited_id) is some(link) {
    <EditStepDialog link={link} on.close={@edited_id = none}/>
  }
  if @is_setting {
    <SettingsDialog settings={@outline.settings} on.close={@is_setting = false}/>
  }
}

view MovableSteps(links: [Link], on.open: Text) {
  // A dragged step stays where it was dropped while the move is being saved.
  fn with_pending_moves() -> List<Link> {
    var moved = links.map(link => copy link)
    for call in Server.course.move_step.pending {
      from = moved.find_where(link => link.id == call.args.id) else continue
      step = moved.remove(from)
      moved.insert(moved.find_where(link => link.id == call.args.before_id) else moved.size, step)
    }

    moved
  }

  <Sortable
    class="chain"
    label="Steps"
    items={with_pending_moves()}
    id={link => link.id}
    name={link => link.details.title}
    by_handle_only={true}
    on.move={Server.course.move_step(value.id, value.before)}
  >
    view row(link) {
      <StepSummary link={link}>
        <EditButton link={link} on.open={on.open(link.id)}/><RemoveButton link={link}/>
      </StepSummary>
    }
  </Sortable>
}

view StepSummary(link: Link, children: view()) {
  live step = link.details

  <div class="step">
    <span class="step-number">"{link.number}"</span>
    <div class="step-name">
      <h3>{@step.title}</h3>
      <p class="muted">"{link.material} → {@step.product}"</p>
      if @step.runs_allowed > 1 {
        <span class="badge">"{@step.runs_allowed} runs allowed"</span>
      }
    </div>
    <dl class="figures">
      <div><dt>"Lab day"</dt><dd>{@step.day.map(day => locale.date(day)) else "Not set"}</dd></div>
      <div><dt>"Minimum"</dt><dd>{mg(@step.targets.minimum)}</dd></div>
      <div><dt>"Best yield from it"</dt><dd>{mg(@step.targets.best_yield)}</dd></div>
      <div><dt>"100 mg top-up"</dt><dd>{marks(@step.price)}</dd></div>
    </dl>
    <div class="step-buttons">children()</div>
  </div>
}

view EditButton(link: Link, on.open) {
  <button
    class="ghost icon"
    aria-label="Edit {link.details.title}"
    data-tip="Edit"
    on.click={on.open()}
  >
    <Icon name={icons.pencil}/>
  </button>
}

view RemoveButton(link: Link) {
  live decision = calls.deciding_on(link.details)

  <button
    class="ghost icon"
    aria-label="Remove {link.details.title}"
    data-tip="Remove"
    on.click={
      if await dialog.confirm(
        "Remove {link.details.title}?",
        accept: "Remove",
        is_destructive: true,
      ) {
        await Server.course.remove_step(link.id, @decision.seen)
      }
    }
  >
    <Icon name={icons.trash_2}/>
  </button>
}
