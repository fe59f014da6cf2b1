// The terms on the effective date, with the draft's changes made. Each edit adds to the draft.
import icons { Icon }
import ../desk
import ../rules/terms { Driver, Terms, Vehicle }
import ../wording { Phrase }
import ./change_dialogs { AddressDialog, DriverDialog, SuccessorDialog, VehicleDialog }
import ./fields { AgeOptions, CoverOptions, DriverOptions }
import ./phrases { PhraseLines }

type Question = vehicle(outgoing: Vehicle?) | driver | successor(name: Text) | address

pub view TermsEditor(day: Int, terms: Terms) {
  var question: Question? = none

  fn remove(driver: Driver) {
    if terms.vehicles.any(it => it.driver == driver.name) {
      @question = :successor(driver.name)
    } else {
      desk.add_change(:remove_driver(driver.name, none))
    }
  }

  <section class="panel" id="terms" tabindex="-1">
    <h3>"Terms from {wording.long_day(desk.policy, day)}"</h3>
    <Heading title="Vehicles" button="Add a vehicle" on.press={@question = :vehicle(none)}/>
    for vehicle in terms.vehicles key vehicle.car.plate {
      <VehicleRow vehicle={vehicle} terms={terms} on.replace={@question = :vehicle(vehicle)}/>
    }
    <Heading title="Drivers" button="Add a driver" on.press={@question = :driver}/>
    for driver in terms.drivers key driver.name {
      <div class="item">
        <PhraseLines phrase={Phrase { title: driver.name, detail: "" }}/>
        <select
          aria-label="Age band of {driver.name}"
          value={driver.age}
          on.change={
            if value != driver.age { desk.add_change(:set_age(driver.name, driver.age, value)) }
          }
        >
          <AgeOptions/>
        </select>
        if terms.drivers.size > 1 {
          <RemoveButton what={driver.name} on.press={remove(driver)}/>
        }
      </div>
    }
    <Heading title="Address" button="Change the address" on.press={@question = :address}/>
    <div class="item">
      <PhraseLines
        phrase={Phrase { title: terms.address.street, detail: terms.address.area.label }}
      />
    </div>
  </section>
  match @question {
    some(:vehicle(outgoing)) => <VehicleDialog
      terms={terms}
      outgoing={outgoing}
      on.close={@question = none}
    />
    some(:driver) => <DriverDialog terms={terms} on.close={@question = none}/>
    some(:successor(name)) => <SuccessorDialog
      terms={terms}
      name={name}
      on.close={@question = none}
    />
    some(:address) => <AddressDialog current={terms.address} on.close={@question = none}/>
    none => {}
  }
}

view Heading(title: Str, button: Str, on.press) {
  <div class="heading">
    <h4>{title}</h4>
    <button class="link" on.click={on.press()}>{button}</button>
  </div>
}

view VehicleRow(vehicle: Vehicle, terms: Terms, on.replace) {
  live car = vehicle.car

  <div class="vehicle">
    <div class="item">
      <PhraseLines
        phrase={Phrase { title: @car.model, detail: "{@car.plate} · {@car.body.label}" }}
      />
      <button class="small" aria-label="Replace {@car.plate}" on.click={on.replace()}>
        "Replace"
      </button>
      if terms.vehicles.size > 1 {
        <RemoveButton what={@car.plate} on.press={desk.add_change(:remove_vehicle(@car))}/>
      }
    </div>
    <div class="pair">
      <select
        aria-label="Cover of {@car.plate}"
        value={vehicle.cover}
        on.change={
          if value != vehicle.cover { desk.add_change(:set_cover(@car, vehicle.cover, value)) }
        }
      >
        <CoverOptions/>
      </select>
      <select
        aria-label="Main driver of {@car.plate}"
        value={vehicle.driver}
        on.change={
          if value != vehicle.driver { desk.add_change(:set_driver(@car, vehicle.driver, value)) }
        }
      >
        <DriverOptions drivers={terms.drivers}/>
      </select>
    </div>
  </div>
}

// The rows move after a removal, so the second half of a double click would land on another.
view RemoveButton(what: Str, on.press) {
  <button
    class="icon ghost small"
    aria-label="Remove {what}"
    data-tip="Remove"
    on.click={if event.click_count <= 1 { on.press() }}
  >
    <Icon name={icons.trash_2}/>
  </button>
}
