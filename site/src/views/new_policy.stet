// Opens a policy with one vehicle and one driver. Any others can be added from its first day.
import locale
import time { Date }
import ../desk
import ../rules/spelling
import ../rules/terms { Address, Cover, Terms }
import ./fields { AddressFields, CarFields, CoverOptions, DriverFields, FormDialog }

pub view NewPolicyDialog(on.close) {
  var holder = fields.blank_driver
  var address = Address { street: "", area: :suburb }
  var car = fields.blank_car
  var cover = Cover.liability
  var start = locale.local_date(Clock.now())

  live opening =
    Terms(spelling.car(@car), @cover, spelling.driver(@holder, []), spelling.address(@address))

  <FormDialog
    title="New policy"
    accept="Open the policy"
    mistake={mistake(@opening, @start)}
    on.accept={
      if @start is some(date) { desk.add_policy(@opening.drivers[0].name, date, @opening) }
    }
    on.close={on.close()}
  >
    <DriverFields driver={edit @holder}/>
    <AddressFields address={edit @address}/>
    <CarFields car={edit @car}/>
    <div class="pair">
      <label>"Cover" <select value={edit @cover}><CoverOptions/></select></label>
      <label>"First day" <input type="date" value={edit @start}/></label>
    </div>
  </FormDialog>
}

fn mistake(opening: Terms, start: Date?) -> Text? {
  if opening.drivers[0].name.is_empty() { return "Enter the policyholder’s name." }
  if opening.address.street.is_empty() { return "Enter the street." }
  if fields.car_mistake(opening.vehicles[0].car) is some(text) { return text }
  first_day = start else return "Enter the policy’s first day."
  if first_day.plus_months(12) is none { "That first day is too far off." } else { none }
}
