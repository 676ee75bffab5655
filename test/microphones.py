"""Records what reaches the browser's output, on a page that has run MICROPHONES."""

# Adds up all that's connected to the output, and records both ears in step, in blocks of about a
# third of a second. `loudest` covers the whole visit.
MICROPHONES = """
const connect = AudioNode.prototype.connect;
let recorder;
window.blocks = [];
window.loudest = 0;
AudioNode.prototype.connect = function (target, ...rest) {
  if (target instanceof AudioDestinationNode) {
    if (!recorder) {
      recorder = this.context.createScriptProcessor(16384, 2, 2);
      recorder.onaudioprocess = ({ inputBuffer }) => {
        const ears = [0, 1].map(channel => [...inputBuffer.getChannelData(channel)]);
        blocks = [...blocks.slice(-7), ears];
        loudest = Math.max(loudest, ...ears.map(ear => Math.max(...ear.map(Math.abs))));
      };
      connect.call(recorder, target);
    }
    connect.call(this, recorder);
  }
  return connect.call(this, target, ...rest);
};
"""


def listen(tab, count=1):
    """Gives `count` blocks of (left, right), once the last change has had time to fade in."""
    tab.run("blocks = []")
    return tab.wait_for(f"blocks.length >= {3 + count} && blocks.slice(-{count})")


def peaks(blocks):
    return [max(abs(sample) for block in blocks for sample in block[ear]) for ear in (0, 1)]
