// What the browser remembers between visits.
import json { Json }
import storage
import ./rules/dealer { Level }

data Progress { level: Level = :pocket }
Progress is Json

live saved = storage.slot("progress", Progress {})

pub live level = @saved.value.level

pub fn keep_level(chosen: Level) { @saved.change(it => it.level = chosen) }
