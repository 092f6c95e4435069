// Lists each use of Web Audio in `audioUses`, and has the one that `failingUse` names throw an
// error, once it has been used `failingAfter` times.
window.audioUses = [];
window.loggedErrors = [];
console.error = (...parts) => loggedErrors.push(parts.join(" "));

const watched = (name, original) => {
  const use = () => {
    audioUses.push(name);
    const count = audioUses.filter(other => other === name).length;
    if (name === failingUse && count > failingAfter) throw new DOMException(name, "NotSupportedError");
  };

  return new Proxy(original, {
    apply: (...call) => (use(), Reflect.apply(...call)),
    construct: (...call) => (use(), Reflect.construct(...call)),
  });
};

for (const name of Object.getOwnPropertyNames(window)) {
  const prototype = /^[A-Z]/.test(name) && window[name]?.prototype;
  const isAudio = [BaseAudioContext, AudioNode, AudioParam].some(
    base => prototype === base.prototype || prototype instanceof base);
  if (!isAudio) continue;
  for (const [key, member] of Object.entries(Object.getOwnPropertyDescriptors(prototype))) {
    if (key === "constructor") continue;
    for (const part of ["value", "get", "set"]) {
      if (typeof member[part] === "function") member[part] = watched(`${name}.${key}`, member[part]);
    }

    Object.defineProperty(prototype, key, member);
  }

  window[name] = watched(name, window[name]);
}
