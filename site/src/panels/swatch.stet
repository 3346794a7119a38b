import colors { Color }

pub view Swatch(color: Color, name: Str) {
  <span class="swatch">
    <i style.background-color="rgb({color.red()} {color.green()} {color.blue()})"></i>
    {name}
  </span>
}
