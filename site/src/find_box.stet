// Opens a claim by its number.
import router
import ../../src/claim_page

pub view FindBox() {
  fn open(number: Text) {
    id = await Server.claim_page.find(number)
    router.push("/claims/{id}")
  }

  <form class="find-box" role="search" on.submit={await open(form)}>
    // If nothing is found, Stet says so after the input, inside the div.
    <div>
      <input
        name="number"
        aria-label="Find by number"
        placeholder="Find by number"
        inputmode="numeric"
        autocomplete="off"
        data-never-store=""
      />
    </div>
    <button>"Find"</button>
  </form>
}
