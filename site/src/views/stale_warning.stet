// For a form that holds an older copy of what it edits than the notebook does.
pub view StaleWarning() {
  <p class="alert warning" role="alert">
    "Another tab has changed this since you opened it. Saving replaces those changes."
  </p>
}
