// A dialog for each change that needs more than a click.
import ../desk
import ../rules/spelling
import ../rules/terms { Address, Change, Cover, Terms, Vehicle }
import ../wording
import ./fields { AddressFields, CarFields, CoverOptions, DriverFields, DriverOptions, FormDialog }

fn problem_with(change: Change, terms: Terms) -> Text? {
  change.problem(terms).map(wording.problem)
}

// A replacement starts with the cover and the driver of the vehicle that it replaces.
pub view VehicleDialog(terms: Terms, outgoing: Vehicle?, on.close) {
  var car = fields.blank_car
  var cover: Cover = outgoing?.cover else :liability
  var driver = outgoing?.driver else terms.vehicles[0].driver

  live known = desk.folder.known_terms()
  live incoming = Vehicle { car: spelling.car(@car, known: @known), cover: @cover, driver: @driver }
  live change: Change = if outgoing is some(it) {
    :replace_vehicle(it.car, @incoming)
  } else {
    :add_vehicle(@incoming)
  }

  <FormDialog
    title={if outgoing is some(it) { "Replace the {it.car.model}" } else { "Add a vehicle" }}
    accept={if outgoing is none { "Add" } else { "Replace" }}
    mistake={fields.car_mistake(@incoming.car) else problem_with(@change, terms)}
    on.accept={desk.add_change(@change)}
    on.close={on.close()}
  >
    <CarFields car={edit @car}/>
    <div class="pair">
      <label>"Cover" <select value={edit @cover}><CoverOptions/></select></label>
      <label>
        "Main driver" <select value={edit @driver}><DriverOptions drivers={terms.drivers}/></select>
      </label>
    </div>
  </FormDialog>
}

pub view DriverDialog(terms: Terms, on.close) {
  var typed = fields.blank_driver

  live known = desk.folder.known_terms()
  live driver = spelling.driver(@typed, @known)

  <FormDialog
    title="Add a driver"
    accept="Add"
    mistake={
      if @driver.name.is_empty() {
        "Enter the driver’s name."
      } else {
        problem_with(:add_driver(@driver), terms)
      }
    }
    on.accept={desk.add_change(:add_driver(@driver))}
    on.close={on.close()}
  >
    <DriverFields driver={edit @typed}/>
  </FormDialog>
}

pub view SuccessorDialog(terms: Terms, name: Text, on.close) {
  live others = terms.drivers.filter(driver => driver.name != name)
  live models = terms.vehicles.filter(it => it.driver == name).map(it => it.car.model)

  var successor = @others.first()?.name else ""

  <FormDialog
    title="Remove {name}"
    accept="Remove"
    mistake={problem_with(:remove_driver(name, @successor), terms)}
    on.accept={desk.add_change(:remove_driver(name, @successor))}
    on.close={on.close()}
  >
    <p>"Someone has to take over the {@models.join(" and the ")}."</p>
    <label>
      "New main driver" <select value={edit @successor}><DriverOptions drivers={@others}/></select>
    </label>
  </FormDialog>
}

pub view AddressDialog(current: Address, on.close) {
  var typed = Address { ..current, street: "" }

  live address = spelling.address(@typed)
  live mistake: Text? = if @address.street.is_empty() {
    "Enter the street."
  } else if @address == current {
    "That’s the address already."
  } else {
    none
  }

  <FormDialog
    title="Move from {current.street}"
    accept="Move"
    mistake={@mistake}
    on.accept={desk.add_change(:move(current, @address))}
    on.close={on.close()}
  >
    <AddressFields address={edit @typed}/>
  </FormDialog>
}
