// Every spelling of a month that's read, as a person would type it. These lists are kept apart from
// months.stet on purpose, so that a slip there can't change them too.

import ./calendar { Month }

// Each of the first words with each of the second.
fn pairs(starts: Str, ends: Str) -> Text {
  listed(starts).flat_map(start => listed(ends).map(end => "{start} {end}")).join(", ")
}

fn listed(text: Str) -> List<Text> { text.split_text(", ").map(item => "{item}") }

const adar = "Adar, Ador, אדר"
const first = "I, 1, A, Alef, Aleph, Rishon, א, א', ראשון, הראשון"
const second = "II, 2, B, Bet, Beth, Beit, Beis, Bais, Sheni, Sheini, ב, ב', שני, השני"
const veadar = "Veadar, Ve-Adar, V'Adar, V-Adar, We-Adar, ואדר"
const cheshvan = "Cheshvan, Heshvan, Kheshvan, Cheshvon, Heshvon, Cheshwan, Heshwan, חשון, חשוון"
const av = "Av, Ab, Ov, אב"

pub fn of_hebrew(month: Month) -> List<Text> {
  listed(match month {
    :tishrei => "Tishrei, Tishri, Tishrey, Tishre, Tishrai, תשרי"
    :cheshvan => "{cheshvan}, Marcheshvan, מרחשוון, {pairs("Mar, מר", cheshvan)}"
    :kislev => "Kislev, Kislew, Kisleiv, Chislev, כסלו, כסליו"
    :tevet => "Tevet, Teves, Teveth, Tebet, Tebeth, Teives, טבת"
    :shevat => "Shevat, Shvat, Sh'vat, Sh-vat, Shebat, Shevot, שבט"
    :adar => adar
    :adar_1 => "{pairs(adar, first)}, First Adar, אד\"ר, אד\"א"
    :adar_2 => "{pairs(adar, second)}, Second Adar, {veadar}, אד\"ש, אד\"ב"
    :nisan => "Nisan, Nissan, Nison, Nisson, ניסן"
    :iyar => "Iyar, Iyyar, Iyor, אייר, איר"
    :sivan => "Sivan, Siwan, Sivon, סיון, סיוון"
    :tammuz => "Tammuz, Tamuz, Tammus, Tamus, תמוז"
    :av => "{av}, {pairs("Menachem, Menahem, מנחם", av)}, מנ\"א"
    :elul => "Elul, Ellul, אלול"
  })
}

const civil = [
  "January, Jan, ינואר",
  "February, Feb, פברואר",
  "March, Mar, מרץ, מרס",
  "April, Apr, אפריל",
  "May, מאי",
  "June, Jun, יוני",
  "July, Jul, יולי",
  "August, Aug, אוגוסט",
  "September, Sep, Sept, ספטמבר",
  "October, Oct, אוקטובר",
  "November, Nov, נובמבר",
  "December, Dec, דצמבר",
]

pub fn of_civil(month: Int) -> List<Text> { listed(civil[month - 1]) }
