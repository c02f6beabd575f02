// How much of each ceiling a buyer's wins use up.
import ../../share/goods { Goods, PodSize }
import ../../share/settlement { Ceilings }
import ../../share/totals { Total }
import ./figures

// `won` has the goods of the lots that `used` adds up.
pub view Gauges(used: Total, won: List<Goods>, ceilings: Ceilings) {
  <div class="gauges">
    <Gauge
      label="Weight"
      share={F64(used.kilos) / F64(ceilings.kilos)}
      reading="{figures.kilos(used.kilos)} of {figures.kilos(ceilings.kilos)}"
    />
    <Gauge
      label="Spending"
      share={F64(used.rupees) / F64(ceilings.rupees)}
      reading="{figures.rupees(used.rupees)} of {figures.rupees(ceilings.rupees)}"
    />
    for size in PodSize.all {
      most = ceilings.sizes.get(size) else continue
      kilos = won.filter(it => it.size == size).sum(it => Int(it.kilos))
      <Gauge
        label={size.label}
        share={F64(kilos) / F64(most)}
        reading="{figures.kilos(kilos)} of {figures.kilos(most)}"
      />
    }
  </div>
}

view Gauge(label: Str, share: F64, reading: Str) {
  <div class="gauge">
    <span>{label}</span>
    <strong class="number">{reading}</strong>
    <div class="track" aria-hidden="true"><div style.width="{(share * 100.0).round()}%"></div></div>
  </div>
}
