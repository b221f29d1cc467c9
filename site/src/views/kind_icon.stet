import icons { Icon }
import ../rules/kinds { Kind }

pub view KindIcon(kind: Kind) {
  <Icon
    name={match kind {
      :air_conditioner => icons.air_vent
      :cooler => icons.wind
      :fan => icons.fan
      :fridge => icons.refrigerator
      :lights => icons.lightbulb
      :television => icons.tv
      :pump => icons.droplets
      :washer => icons.washing_machine
      :iron => icons.shirt
      :geyser => icons.shower_head
      :heater => icons.heater
      :cooktop => icons.cooking_pot
      :computer => icons.laptop
      :other => icons.plug
    }}
  />
}
