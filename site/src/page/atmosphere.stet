// The controls for the whole head: curl, gravity and coloring.
import ../rules/colors { Complexion, Dye }
import ./words
import ./salon
import ./slider { Slider }

pub view Atmosphere() {
  style = salon.style

  <section class="panel atmosphere" aria-label="Curl, gravity and color">
    <Slider
      label="Curl"
      reading={words.curl(style.curl)}
      number={style.curl}
      least={0}
      most={100}
      on.slide={salon.adjust(it => it.curl = value)}
    />
    <Slider
      label="Gravity"
      reading={words.gravity(style.gravity)}
      number={style.gravity}
      least={0}
      most={100}
      on.slide={salon.adjust(it => it.gravity = value)}
    />
    <div class="swatches" role="group" aria-label="Hair color">
      <span>"Hair"</span>
      for dye in Dye.all {
        <button
          class="plain swatch"
          aria-label={dye.label}
          data-tip={dye.label}
          aria-pressed={dye == style.dye}
          style.background-color="hsl({dye.hue} {dye.saturation}% {dye.lightness}%)"
          on.click={salon.change(it => it.dye = dye)}
        ></button>
      }
    </div>
    <div class="swatches" role="group" aria-label="Skin color">
      <span>"Skin"</span>
      for skin in Complexion.all {
        <button
          class="plain swatch"
          aria-label={skin.label}
          data-tip={skin.label}
          aria-pressed={skin == style.complexion}
          style.background-color="hsl({skin.hue} {skin.saturation}% {skin.lightness}%)"
          on.click={salon.change(it => it.complexion = skin)}
        ></button>
      }
    </div>
  </section>
}
