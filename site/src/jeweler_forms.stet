// The forms for a jeweler's details.
import editing { Draft }
import router
import widgets/dialog { Dialog }
import ../../src/jewelers { Details }
import ./forms { Buttons, Field }

pub view NewJewelerDialog(on.close) {
  var draft = Draft<Details>.blank()

  <Dialog aria-label="New jeweler" on.close={on.close()}>
    <form
      edits={edit @draft}
      key={1}
      on.submit={
        id = await Server.jewelers.add(form)
        router.push("/jewelers/{id}")
      }
    >
      <h2>"New jeweler"</h2>
      <DetailsFields details={edit @draft}/>
      <Buttons accept="Add to the book" on.cancel={on.close()}/>
    </form>
  </Dialog>
}

pub view EditJewelerDialog(id: Text, details: Details, may_rename: Bool, on.close) {
  var draft = Draft.of(details)

  <Dialog aria-label="Their details" on.close={on.close()}>
    <form
      edits={edit @draft}
      key={id}
      on.submit={
        await Server.jewelers.update(id, form)
        on.close()
      }
    >
      <hgroup>
        <h2>"Their details"</h2>
        if not may_rename {
          <p>"They've had a parcel, so only a manager can change their name or city."</p>
        }
      </hgroup>
      <DetailsFields details={edit @draft} is_name_fixed={not may_rename}/>
      <Buttons accept="Save" on.cancel={on.close()}/>
    </form>
  </Dialog>
}

view DetailsFields(edit details: Draft<Details>, is_name_fixed: Bool = false) {
  <Field
    label="Business name"
    value={edit @details.name}
    readonly={is_name_fixed}
    required
    autocomplete="off"
  />
  <Field
    label="City or town"
    value={edit @details.city}
    readonly={is_name_fixed}
    required
    autocomplete="off"
  />
  <Field label="Contact person" value={edit @details.contact} autocomplete="off"/>
  <Field label="Phone" type="tel" value={edit @details.phone} autocomplete="off"/>
}
