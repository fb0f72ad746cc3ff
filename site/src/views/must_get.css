.must-get { justify-self: start }
