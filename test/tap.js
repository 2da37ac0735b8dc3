// Runs on the audio thread for hearing.py, and posts each block of sound with its time.
registerProcessor("tap", class extends AudioWorkletProcessor {
  process([[samples]]) {
    this.port.postMessage({ time: currentTime, samples: [...samples ?? new Float32Array(128)] })
    return true
  }
})
