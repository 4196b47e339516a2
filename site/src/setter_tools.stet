// The menu for editing, closing or deleting an open challenge, as far as the reader may.
import calls
import editing { Draft }
import icons { Icon }
import router
import widgets/dialog
import widgets/menus
import ../../src/challenges { Challenge }
import ../../src/setting
import ./layout { Field }

pub view SetterTools(challenge: Challenge) {
  live decision = calls.deciding_on(challenge.notice)
  var is_editing = false

  action close_now() {
    skip if running

    detail = "Every entry will be unsealed and judged. It can't be reopened."
    if await dialog.confirm(
      "Close this challenge now?",
      detail: detail,
      accept: "Close and judge",
      is_destructive: true,
    ) {
      await Server.setting.close_now(challenge.id, @decision.seen)
    }
  }

  action delete() {
    skip if running

    if await dialog.confirm("Delete this challenge?", accept: "Delete it", is_destructive: true) {
      await Server.setting.delete(challenge.id, @decision.seen)
      router.replace("/")
    }
  }

  <menus.Menu>
    view label() { <Icon name={icons.settings_2}/>"Manage" }
    if challenge.may_edit {
      <menus.MenuItem on.click={@is_editing = true}>"Edit"</menus.MenuItem>
      <menus.MenuItem on.click={close_now()}>"Close now"</menus.MenuItem>
    }
    if challenge.may_delete {
      <menus.MenuItem on.click={delete()}>"Delete"</menus.MenuItem>
    }
  </menus.Menu>
  if @is_editing {
    <NoticeEditor challenge={challenge} on.close={@is_editing = false}/>
  }
}

view NoticeEditor(challenge: Challenge, on.close) {
  var draft = Draft.of(challenge.notice)

  <dialog.AlertDialog aria-label="Edit the challenge" on.close={on.close()}>
    <form
      edits={edit @draft}
      key={challenge.id}
      on.submit={
        await Server.setting.revise(challenge.id, form)
        on.close()
      }
    >
      <h2>"Edit the challenge"</h2>
      <Field label="Title" value={edit @draft.title} required/>
      <label>"Note to the circle (optional)" <textarea value={edit @draft.note}></textarea></label>
      <Field label="Closing time" type="datetime-local" value={edit @draft.closes_at} required/>
      <footer>
        <button type="button" on.click={on.close()}>"Cancel"</button>
        <button class="primary">"Save"</button>
      </footer>
    </form>
  </dialog.AlertDialog>
}
