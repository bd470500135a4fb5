// The form for an opening, where the recruiter picks its assessments and puts them in order.
import editing { Draft }
import icons { Icon }
import router
import text_search
import extra/sortable { Sortable }
import widgets/combobox { Combobox }
import ../../src/assessments { ListedAssessment }
import ../../src/openings { ShownOpening }
import ./forms { Field, FormButtons, FormDialog }
import ./parts { IconButton }
import ./subjects

pub view NewOpeningDialog(on.close) {
  <FormDialog title="Add an opening" on.close={on.close()}>
    <OpeningForm saved={none} on.close={on.close()}/>
  </FormDialog>
}

pub lazy view EditOpeningDialog(opened: ShownOpening, on.close) {
  live reply = Server.openings.one(opened.id)
  live subject = subjects.follow(opened, @reply, @reply.failure, it => it)

  <FormDialog title="Edit the opening" gone={@subject.if_gone("The opening")} on.close={on.close()}>
    <OpeningForm saved={@subject.latest} on.close={on.close()}/>
  </FormDialog>
}

// Edits `saved`, or adds an opening if that's none.
view OpeningForm(saved: read ShownOpening?, on.close) {
  live catalog = Server.assessments.list()
  var draft = Draft.of(copy saved?.details)

  <form
    id="dialog-form"
    edits={edit @draft}
    key={saved?.id}
    on.submit={
      if saved is some(opening) {
        await Server.openings.update(opening.id, form)
        on.close()
      } else {
        id = await Server.openings.add(form)
        router.push("/openings/{id}")
      }
    }
  >
    <Field label="Job title" value={edit @draft.title} required autofocus/>
    if @catalog is some(catalog) {
      <AssessmentPicker
        catalog={catalog}
        chosen={@draft.assessment_ids.value() else []}
        on.change={@draft.assessment_ids.set(value)}
      />
    }
    <FormButtons on.cancel={on.close()}/>
  </form>
}

view AssessmentPicker(catalog: [ListedAssessment], chosen: [Text], on.change: List<Text>) {
  var search = ""
  live offered = catalog.filter(
    assessment => not chosen.has(assessment.id)
      and text_search.contains(assessment.details.name, @search)
  )

  fn name_of(id: Str) -> Text {
    catalog.first_where(assessment => assessment.id == id)?.details.name else "A deleted assessment"
  }

  <fieldset>
    <legend>"Assessments it needs, in order"</legend>
    <Sortable
      items={chosen}
      id={id => id}
      name={id => name_of(id)}
      label="Chosen assessments"
      hidden={chosen.is_empty()}
      on.move={
        var ids: List<Text> = chosen
        value.apply(edit ids, id => id)
        on.change(ids)
      }
    >
      view row(id) {
        {name_of(id)}
        <IconButton
          type="button"
          class="end"
          verb="Remove"
          subject={name_of(id)}
          on.click={on.change(chosen.filter(other => other != id))}
        >
          <Icon name={icons.x}/>
        </IconButton>
      }
    </Sortable>
    <Combobox
      aria-label="Pick an assessment"
      placeholder="Pick an assessment…"
      mode={:auto_highlight}
      text={@search}
      options={@offered}
      on.input={@search = value}
      on.pick={
        @search = ""
        on.change(chosen + [value.id])
      }
    >
      view row(assessment) { {assessment.details.name} }
    </Combobox>
    if catalog.is_empty() {
      <small>
        "There are none to pick yet. " <a href="/assessments">"Add your assessments first."</a>
      </small>
    }
  </fieldset>
}
