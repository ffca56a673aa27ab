If the Ouse is over the towpath, turn the runners at the bridge.
