// The dialogs in which an instructor sets the course.
import editing { Draft }
import ../../share/plan { Details, Link, Settings }
import ../../src/course
import ./forms { Field, FormButtons, FormDialog, MassField }

pub view SettingsDialog(settings: Settings, on.close) {
  var draft = Draft.of(settings)

  <FormDialog title="Course settings" on.close={on.close()}>
    <form
      edits={edit @draft}
      key={1}
      on.submit={
        await Server.course.set_settings(form)
        on.close()
      }
    >
      <Field label="Course name" value={edit @draft.title} required/>
      <Field label="First starting material" value={edit @draft.material} required/>
      <MassField
        label="Issued to each student"
        hint="This is free, and counts as the student's own."
        value={edit @draft.issued}
        required
      />
      <FormButtons accept="Save" on.cancel={on.close()}/>
    </form>
  </FormDialog>
}

pub view NewStepDialog(on.close) {
  var draft = Draft<Details>.blank()

  <FormDialog title="New step" on.close={on.close()}>
    <form
      edits={edit @draft}
      key={1}
      on.submit={
        await Server.course.add_step(form)
        on.close()
      }
    >
      <StepFields step={edit @draft}/>
      <FormButtons accept="Add" on.cancel={on.close()}/>
    </form>
  </FormDialog>
}

pub view EditStepDialog(link: Link, on.close) {
  var draft = Draft.of(link.details)

  <FormDialog title="Step {link.number}" on.close={on.close()}>
    <form
      edits={edit @draft}
      key={link.id}
      on.submit={
        await Server.course.update_step(link.id, form)
        on.close()
      }
    >
      <StepFields step={edit @draft}/>
      <p class="muted">
        "Students who have started this step keep its minimum and best yield, unless the new ones are easier to meet. Requests keep their price. A further run starts under the new figures, and allowing fewer runs never removes one."
      </p>
      <FormButtons accept="Save" on.cancel={on.close()}/>
    </form>
  </FormDialog>
}

view StepFields(edit step: Draft<Details>) {
  <div class="field-pairs">
    <Field label="Experiment" value={edit @step.title} required/>
    <Field label="Product" value={edit @step.product} required/>
    <MassField
      label="Minimum to start"
      hint="Of the previous step's product."
      value={edit @step.targets.minimum}
      required
    />
    <MassField
      label="Best possible yield"
      hint="From that minimum. It scales with what's used."
      value={edit @step.targets.best_yield}
      required
    />
    <Field
      label="Marks per 100 mg of top-up"
      inputmode="decimal"
      value={edit @step.price}
      required
    />
    <Field label="Runs allowed" inputmode="numeric" value={edit @step.runs_allowed} required/>
    <Field label="Lab day (optional)" type="date" value={edit @step.day}/>
  </div>
}
