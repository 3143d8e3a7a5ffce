// The six rivers are crossed in the course of one day, and each has the colors of its hour.
import ../level { Level }

pub table Light | deep: Str | shallow: Str | snow: Str | shade: Str | pine: Str {
  dawn          | "#1c3d63" | "#4f7ba3"    | "#fbeeea" | "#cfc4dc"  | "#2c4f57"
  morning       | "#0f4a66" | "#2f8ba0"    | "#f4f8fb" | "#c0d5e6"  | "#235a4e"
  noon          | "#0a4f7c" | "#2394b8"    | "#fbfdff" | "#c3dcee"  | "#1f6149"
  afternoon     | "#114b55" | "#3c8a84"    | "#fdfaf1" | "#c6d2d6"  | "#35593f"
  sunset        | "#2e2a5c" | "#855586"    | "#ffe4d3" | "#d3aabd"  | "#3b3f55"
  night         | "#071429" | "#14465a"    | "#b9cbe6" | "#8297c0"  | "#14303f"
}

pub table light_of(level: Level) -> Light {
  :first_thaw  => :dawn
  :alder_bend  => :morning
  :otter_race  => :noon
  :the_giants  => :afternoon
  :clover_pool => :sunset
  :last_ice    => :night
}
