// The fields for a car, a driver and an address, and the dialog that holds them.
import widgets/dialog
import ../rules/terms { Address, Age, Area, Body, Car, Cover, Driver }

pub const blank_car = Car { plate: "", model: "", body: :sedan }
pub const blank_driver = Driver { name: "", age: :adult }

// `mistake` is what's wrong with the fields. It's only shown once someone has tried to send them.
pub view FormDialog(title: Str, accept: Str, mistake: Str?, children: view(), on.accept, on.close) {
  var has_tried = false

  fn submit() {
    @has_tried = true
    if mistake is not none { return }
    on.accept()
    on.close()
  }

  <dialog.AlertDialog aria-label={title} on.close={on.close()}>
    <form on.submit={submit()}>
      <h2>{title}</h2>
      children()
      if @has_tried and mistake is some(text) { <p class="danger" role="alert">{text}</p> }
      <footer>
        <button type="button" on.click={on.close()}>"Cancel"</button>
        <button class="primary">{accept}</button>
      </footer>
    </form>
  </dialog.AlertDialog>
}

pub view CarFields(edit car: Car) {
  <label>"Make and model" <input value={edit @car.model}/></label>
  <div class="pair">
    <label>"Plate" <input autocapitalize="characters" value={edit @car.plate}/></label>
    <label>
      "Body"
      <select value={edit @car.body}>
        for body in Body.all { <option value={body.name}>{body.label}</option> }
      </select>
    </label>
  </div>
}

pub fn car_mistake(car: Car) -> Text? {
  if car.model.is_empty() { return "Enter the make and model." }
  if car.plate.is_empty() { "Enter the plate." } else { none }
}

pub view CoverOptions() {
  for cover in Cover.all { <option value={cover.name}>{cover.label}</option> }
}

pub view AgeOptions() {
  for age in Age.all { <option value={age.name}>{age.label}</option> }
}

pub view DriverOptions(drivers: [Driver]) {
  for driver in drivers key driver.name { <option value={driver.name}>{driver.name}</option> }
}

pub view DriverFields(edit driver: Driver) {
  <div class="pair">
    <label>"Name" <input autocomplete="off" value={edit @driver.name}/></label>
    <label>"Age" <select value={edit @driver.age}><AgeOptions/></select></label>
  </div>
}

pub view AddressFields(edit address: Address) {
  <div class="pair">
    <label>"Street" <input autocomplete="off" value={edit @address.street}/></label>
    <label>
      "Area"
      <select value={edit @address.area}>
        for area in Area.all { <option value={area.name}>{area.label}</option> }
      </select>
    </label>
  </div>
}
