// The forms for a jeweler's details.
import editing { Draft }
import router
import widgets/dialog { Dialog }
import ../../src/jewelers { Details }
import ./forms { Buttons, Field }

pub view NewJewelerDialog(on.close) {
  var draft = Draft<Details>.blank()

  <Dialog aria-label="New jeweler" on.close={on.close()}>
    <form
      edits={edit @draft}
      key={1}
      on.submit={
        id = await Server.jewelers.add(form)
        router.push("/jewelers/{id}")
      }
    >
      <h2>"New jeweler"</h2>
      <DetailsFields details={edit @draft}/>
      <Buttons accept="Add to the book" on.cancel={on.close()}/>
    </form>
  </Dialog>
}

view DetailsFields(edit details: Draft<Details>) {
  <Field label="Business name" value={edit @details.name} required autocomplete="off"/>
  <Field label="City or town" value={edit @details.city} required autocomplete="off"/>
  <Field label="Contact person" value={edit @details.contact} autocomplete="off"/>
  <Field label="Phone" type="tel" value={edit @details.phone} autocomplete="off"/>
}
