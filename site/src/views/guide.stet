// How the page works. It's beside the sheet on a wide screen, and in the menu on a phone.
import ./bottom_sheet { BottomSheet }

pub view Guide() {
  <h2>"Is your twelfth poster marked like your first?"</h2>
  <ol>
    <li>
      <b>"Mark it."</b>
      "Give 0 to 10 for question, method, analysis and interview: Q, M, A and I. A project with a blank has no total and no rank."
    </li>
    <li>
      <b>"Compare it."</b>
      "When you finish one, it’s set beside the earlier project nearest in total. Say which was really stronger."
    </li>
    <li>
      <b>"Settle it."</b>
      "If your pick doesn’t outscore the other, both are flagged until it does. Change a mark, or change your mind. The page never changes a mark for you."
    </li>
  </ol>
  <p>"Your sheet is saved in this browser, and isn’t sent anywhere."</p>
}

pub view GuideSheet(on.close) {
  <BottomSheet label="Guide" on.close={on.close()}>
    <div class="sheet-body">
      <Guide/>
      <div class="actions">
        <button class="main primary" on.click={on.close()}>"Got it"</button>
      </div>
    </div>
  </BottomSheet>
}
