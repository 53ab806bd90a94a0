316661fe52648caf08dbfd5b67fc804a53491a7e6bdd3472934c9f755c7193e523188f38fe7efe64
619e30dc9d06c22bae9e84dbadd1825a4d3857a36f2dd398e9ad3684696553b0e767d6bef273fcef
34967c499b1a2b39e11cb015fa1e9c5342d59ad81cd06038e7eb5a24c132558b025daf3e7d9fff91
