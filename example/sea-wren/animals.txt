form: animal declaration
vessel: Sea Wren

animal: Biscuit
species: dog
microchip: 985112004567890
