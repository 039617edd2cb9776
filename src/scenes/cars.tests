// The exercise that most scenes use. It's Marta's, and its name is "car".
import server/scenarios
import /src/main { with_server }
import ./client { attend, callback_count, define, done, receive, refer, send }

pub const car = `{ayer} compré un (coche|carro) rojo`
pub const with_auto = `{ayer} compré un (coche|carro|auto) rojo`
pub const with_cat = `{ayer} compré un (coche|carro|gato) rojo`

// `car` allows the first of these. The others go to the tutor.
pub const red_car = "ayer compré un coche rojo"
pub const red_auto = "ayer compré un auto rojo"
pub const unaccented_auto = "compre un auto rojo ayer"
pub const blue_auto = "ayer compré un auto azul"
pub const red_vehicle = "ayer compré un vehículo rojo"
pub const red_cat = "ayer compré un gato rojo"
pub const red_cats = "ayer compré un gatos rojo"

pub fn with_car_exercise(scenario: fn()) {
  with_server(() => {
    expect send("marta", define("car", car)) == done
    scenario()
  })
}

// Ann waits for three questions, which Marta has been asked. This passes on their ids.
pub fn with_three_questions(scenario: fn(Text, Text, Text)) {
  with_car_exercise(() => {
    _ = send("marta", attend)
    ids = (refer("ann", red_auto), refer("ann", unaccented_auto), refer("ann", blue_auto))
    expect callback_count(receive("marta").join("")) == 3
    scenario(ids.0, ids.1, ids.2)
  })
}
