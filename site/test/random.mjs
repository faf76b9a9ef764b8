// Random choices that are the same on every run, so that a failure repeats.
let seed = 1;

export const below = (limit) => (seed = seed * 48271 % 2147483647) % limit;
export const oneOf = (choices) => choices[below(choices.length)];
