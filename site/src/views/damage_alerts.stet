// Says what was lost from the browser's copy of the notebook, and offers that copy for mending.
import browser
import icons { Icon }
import ../store

pub view DamageAlerts() {
  for damage in store.damages key damage.text {
    <div class="alert warning damage" role="alert">
      <p>
        match damage.left_out {
          :everything => "What this browser had saved can't be read, so the page started from the supplied saga."
          :what_ifs(1) => "1 what-if was left out, because this browser's copy of it is damaged."
          :what_ifs(
            count
          ) => "{count} what-ifs were left out, because this browser's copies of them are damaged."
        }
        " Until you dismiss this, you can download what was saved, to mend it by hand."
      </p>
      <div class="row">
        <button
          class="small"
          on.click={Files.download(File([damage.text], "damaged notebook.json"))}
        >
          <Icon name={icons.download}/>"Download what was saved"
        </button>
        <button class="ghost small" on.click={store.dismiss(damage)}>"Dismiss"</button>
      </div>
    </div>
  }
}
