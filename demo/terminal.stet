// A small directory, with the most wanted places first. Its flights are made up.

import typeahead { Entry }

pub const entries: List<Entry> = [
  destination(
    "LHR",
    "London Heathrow",
    ["Londres", "Londra", "Лондон", "伦敦", "لندن"],
    ["BA 284"],
  ),
  destination("SFO", "San Francisco", ["Сан-Франциско", "旧金山", "サンフランシスコ"], ["UA 901"]),
  destination("JFK", "New York John F. Kennedy", ["Nueva York", "纽约", "뉴욕"], ["B6 16"]),
  destination("FRA", "Frankfurt am Main", ["Francfort", "Francoforte", "法兰克福"], ["LH 455"]),
  destination("HND", "Tokyo Haneda", ["Tōkyō", "Tokio", "東京", "とうきょう", "도쿄"], ["JL 1"]),
  destination("ICN", "Seoul Incheon", ["Séoul", "서울 인천", "ソウル"], ["KE 24"]),
  destination("DEL", "Delhi", ["दिल्ली", "Дели"], ["AI 174"]),
  destination("GRU", "São Paulo–Guarulhos", ["San Pablo", "圣保罗"], ["UA 90"]),
  destination("MUC", "Munich", ["München", "Monaco di Baviera", "Мюнхен"], ["LH 459"]),
  destination("ATH", "Athens", ["Αθήνα", "Athènes", "Atenas"], ["A3 601"]),
  destination("SAN", "San Diego", ["Сан-Диего"], ["UA 1900"]),
  Entry { id: "air-france", kind: :airline, name: "Air France", codes: ["AF", "AFR"] },
  Entry { id: "united", kind: :airline, name: "United Airlines", codes: ["UA", "UAL"] },
  Entry { id: "easyjet", kind: :airline, name: "easyJet", codes: ["U2", "EZY"] },
  Entry { id: "duty-free", kind: :shop, name: "Duty Free", aliases: ["Hors taxes", "免税店"] },
  Entry { id: "fragrances", kind: :shop, name: "Sky Fragrances" },
  Entry { id: "sandwiches", kind: :shop, name: "Sandwich Café" },
]

fn destination(code: Str, name: Str, take aliases: List<Text>, take flights: List<Text>) -> Entry {
  Entry { id: code, kind: :destination, name, aliases, codes: [code], flights }
}
